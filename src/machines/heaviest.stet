// The machines that look for the heaviest box.
import ../move { Move, ask, pile }
import ../story { BoxId, Story }

// Believes in a champion only once it has beaten every other box in person.
pub fn skeptic(story: Story) -> Move {
  var champion: BoxId = 0
  loop {
    others = story.row().filter(box => box != champion)
    unbeaten = others.filter(box => story.said(champion, box) != true)
    rival = unbeaten.first() else return :announce(champion)
    if story.said(champion, rival) is none {
      return ask(champion, rival, step: 2, piles: [
        pile("Champion", [champion]),
        pile("Has beaten", others.filter(box => not unbeaten.has(box))),
        pile("Must face", unbeaten),
      ])
    }

    champion = rival
  }
}

// Sorts the whole row by binary insertion, and only then looks at the heavy end.
pub fn librarian(story: Story) -> Move {
  row = story.row()
  var shelf = List<BoxId>()
  for at, box in row {
    var from = 0, to = shelf.size
    while from < to {
      // Of two middle boxes it takes the left and the right by turns. Otherwise the heavy half
      // would never be the smaller, and holding down one key would be the best play.
      middle = (from + to - at % 2) / 2
      is_heavier = story.said(box, shelf[middle])
        else return ask(box, shelf[middle], step: 2, piles: [
          pile("Shelf", shelf),
          pile("Placing", [box]),
          pile("Among", shelf[from..to]),
          pile("Waiting", row[at + 1..]),
        ])

      if is_heavier { to = middle } else { from = middle + 1 }
    }

    shelf.insert(from, box)
  }

  :announce(shelf[0])
}

// The fewest boxes in a chain that the Prosecutor won't take on trust, counting both ends.
const long_chain = 4

// Finds the champion by neighbors and a play-off, and then asks about each box that's far below it.
pub fn prosecutor(story: Story) -> Move {
  row = story.row()
  unbeaten = row.filter(box => story.count_heavier(box) == 0)
  piles = [pile("Never lost", unbeaten)]
  for at in 1..row.size {
    (a, b) = (row[at - 1], row[at])
    if story.said(a, b) is none { return ask(a, b, step: 1, piles: piles) }
  }

  if unbeaten is [a, b, ..] { return ask(a, b, step: 2, piles: piles) }

  champion = unbeaten[0]
  var farthest = champion
  for box in row {
    if story.chain_size(champion, box) > story.chain_size(champion, farthest) { farthest = box }
  }

  if story.chain_size(champion, farthest) < long_chain { return :announce(champion) }
  ask(champion, farthest, step: 3, piles: piles)
}
