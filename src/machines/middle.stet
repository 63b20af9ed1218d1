// The machines that look for the middle box.
import ../move { Move, ask, pile }
import ../story { BoxId, Story }

// Quickselect, with the leftmost box as the pivot.
pub fn gambler(story: Story) -> Move {
  var pool = story.row(), too_heavy = List<BoxId>(), too_light = List<BoxId>()
  loop {
    pivot = pool[0]
    var heavier = List<BoxId>(), lighter = List<BoxId>()
    for at in 1..pool.size {
      box = pool[at]
      is_heavier = story.said(box, pivot) else return ask(box, pivot, step: 2, piles: [
        pile("Pivot", [pivot]),
        pile("Heavier", heavier),
        pile("Lighter", lighter),
        pile("To weigh", pool[at..]),
        pile("Too heavy", too_heavy),
        pile("Too light", too_light),
      ])

      if is_heavier { heavier.push(box) } else { lighter.push(box) }
    }

    above = too_heavy.size + heavier.size
    if above == story.size / 2 { return :announce(pivot) }
    if above > story.size / 2 {
      too_light += [pivot] + lighter
      pool = heavier
    } else {
      too_heavy += heavier + [pivot]
      pool = lighter
    }
  }
}

// Tries each box in turn, counting the boxes on either side of it until there are too many.
pub fn auditor(story: Story) -> Move {
  row = story.row()
  half = story.size / 2
  for suspect in row {
    var heavier = List<BoxId>(), lighter = List<BoxId>()
    for box in row.filter(box => box != suspect) {
      is_heavier = story.said(box, suspect) else return ask(box, suspect, step: 2, piles: [
        pile("Suspect", [suspect]),
        pile("Heavier", heavier),
        pile("Lighter", lighter),
        pile("Cleared", row[..suspect]),
      ])

      if is_heavier { heavier.push(box) } else { lighter.push(box) }
      if heavier.size > half or lighter.size > half { break }
    }

    if heavier.size <= half and lighter.size <= half { return :announce(suspect) }
  }

  panic("a story without contradictions has a middle box")
}

// Draws every conclusion that the player can, and asks only about boxes that could be the middle.
pub fn detective(story: Story) -> Move {
  half = story.size / 2
  too_heavy = story.row().filter(box => story.count_lighter(box) > half)
  too_light = story.row().filter(box => story.count_heavier(box) > half)
  suspects = story.row().filter(box => not too_heavy.has(box) and not too_light.has(box))
  if suspects is [only] { return :announce(only) }

  var pairs = List<(BoxId, BoxId)>()
  for at, a in suspects {
    for b in suspects[at + 1..] {
      if not story.relates(a, b) { pairs.push((a, b)) }
    }
  }

  (a, b) = pairs.min_by(pair => difference(story, pair.0, pair.1))
    else panic("while the middle is in doubt, two suspects could swap places")

  ask(a, b, step: 2, piles: [
    pile("Suspects", suspects),
    pile("Too heavy", too_heavy),
    pile("Too light", too_light),
  ])
}

// How far apart two boxes' best places are, plus how far apart their worst places are.
fn difference(story: Story, a: BoxId, b: BoxId) -> Int {
  (story.count_heavier(a) - story.count_heavier(b)).abs()
    + (story.count_lighter(a) - story.count_lighter(b)).abs()
}
