// What each machine's step and piles have to be, worked out from the answers without its code.
import ../level { Level }
import ../move { Progress, Question, pile }
import ../story { Answer, BoxId }
import ./model { follows, was_said }

// A game at the moment that a question is asked.
pub data Position { level: Level, answers: List<Answer>, question: Question }

pub fn expect_true_progress(position: Position, progress: Progress) {
  match position.level.machine {
    :skeptic => expect_skeptic(position, progress)
    :librarian => expect_librarian(position, progress)
    :prosecutor => expect_prosecutor(position, progress)
    :judge => expect_judge(position, progress)
    :referee => expect_referee(position, progress)
    :gambler => expect_gambler(position, progress)
    :auditor => expect_auditor(position, progress)
    :detective => expect_detective(position, progress)
  }
}

// The Prosecutor knows the heaviest box before its plan ends, so naming the right one isn't enough.
pub fn expect_plan_finished(level: Level, answers: [Answer]) {
  if level.machine is not :prosecutor { return }

  row = model.row(level.row.size)
  expect row.any(champion => row.all(box => model.distance(answers, champion, box) is some(0..=2)))
}

fn Position.row(self) -> List<BoxId> { model.row(@level.row.size) }

fn Position.asks(self, a: BoxId, b: BoxId) -> Bool {
  (@question.left, @question.right) == (min(a, b), max(a, b))
}

fn Position.said_heavier(self, box: BoxId) -> List<BoxId> {
  @row().filter(other => was_said(@answers, other, box))
}

fn Position.said_lighter(self, box: BoxId) -> List<BoxId> {
  @row().filter(other => was_said(@answers, box, other))
}

// These boxes from the heaviest to the lightest, as far as the answers say.
fn Position.ranked(self, boxes: [BoxId]) -> List<BoxId> {
  boxes.sorted_by(box => boxes.count(other => follows(@answers, other, box)))
}

fn are_related(answers: [Answer], a: BoxId, b: BoxId) -> Bool {
  follows(answers, a, b) or follows(answers, b, a)
}

fn expect_skeptic(position: Position, progress: Progress) {
  champion = position.answers.last()?.heavier else 0
  beaten = position.said_lighter(champion)
  rivals = position.row().filter(box => box != champion and not beaten.has(box))
  expect position.asks(champion, rivals[0]) and progress.step == 2
  expect progress.piles
    == [pile("Champion", [champion]), pile("Has beaten", beaten), pile("Must face", rivals)]
}

fn expect_librarian(position: Position, progress: Progress) {
  (row, box) = (position.row(), position.question.right)
  shelf = position.ranked(row[..box])
  among = shelf.filter(other => not are_related(position.answers, box, other))
  for at in 1..shelf.size { expect follows(position.answers, shelf[at - 1], shelf[at]) }
  expect position.asks(box, among[among.size / 2])
    or position.asks(box, among[(among.size - 1) / 2])
  expect progress.step == 2
  expect progress.piles == [
    pile("Shelf", shelf),
    pile("Placing", [box]),
    pile("Among", among),
    pile("Waiting", row[box + 1..]),
  ]
}

fn expect_prosecutor(position: Position, progress: Progress) {
  (row, answers) = (position.row(), position.answers)
  never_lost = row.filter(box => position.said_heavier(box).is_empty())
  expect progress.piles == [pile("Never lost", never_lost)]

  // It's only in step 3 that a question is already settled.
  Question { left, right } = position.question
  expect are_related(answers, left, right) == (progress.step == 3)
  if answers.size < row.size - 1 {
    expect position.asks(row[answers.size], row[answers.size + 1]) and progress.step == 1
  } else if never_lost is [champion] {
    sizes = row.map(box => 1 + (model.distance(answers, champion, box) else panic("it's unbeaten")))
    longest = row.filter(box => sizes.all(size => size <= sizes[box]))
    expect position.asks(champion, longest[0]) and sizes[longest[0]] >= 4 and progress.step == 3
  } else {
    expect position.asks(never_lost[0], never_lost[1]) and progress.step == 2
  }
}

fn expect_judge(position: Position, progress: Progress) {
  (row, challenger) = (position.row(), position.question.right)
  if position.answers.is_empty() {
    expect position.asks(0, 1) and progress.step == 1
    expect progress.piles == [pile("Waiting", row[2..])]
    return
  }

  [gold, silver, ..] = position.ranked(row[..challenger]) else panic("A and B have been heard")
  beat_silver = was_said(position.answers, challenger, silver)
  expect position.asks(challenger, if beat_silver { gold } else { silver })
  expect progress.step == if beat_silver { 3 } else { 2 }
  expect progress.piles == [
    pile("Gold", [gold]),
    pile("Silver", [silver]),
    pile("Challenger", [challenger]),
    pile("Waiting", row[challenger + 1..]),
  ]
}

fn expect_referee(position: Position, progress: Progress) {
  unbeaten = position.row().filter(box => position.said_heavier(box).is_empty())
  if unbeaten is [champion] { return expect_play_off(position, progress, champion) }

  // Each round knocks out half of its field, which says how many answers belong to this one.
  var field = position.level.row.size, round = 1, first = 0
  while position.answers.size - first >= field / 2 {
    (first, field, round) = (first + field / 2, field - field / 2, round + 1)
  }

  through = position.answers[first..].map(answer => answer.heavier)
  resting = if round % 2 == 1 {
    unbeaten.first_items(field % 2)
  } else {
    unbeaten.last_items(field % 2)
  }

  to_play = unbeaten.filter(box => not through.has(box) and not resting.has(box))
  expect position.asks(to_play[0], to_play[1]) and progress.step == 1
  expect progress.piles
    == [pile("To play", to_play), pile("Through", through), pile("Resting", resting)]
}

fn expect_play_off(position: Position, progress: Progress, champion: BoxId) {
  victims = position.said_lighter(champion)
  played = position.answers[position.level.row.size - 1..]
  leader = played.last()?.heavier else victims[0]
  to_play = victims[played.size + 1..]
  expect position.asks(leader, to_play[0]) and progress.step == 2
  expect progress.piles
    == [pile("Champion", [champion]), pile("Leader", [leader]), pile("To play", to_play)]
}

fn expect_gambler(position: Position, progress: Progress) {
  // The pivot is the leftmost box in play, so earlier bets' answers each name a box to its left.
  (row, pivot) = (position.row(), position.question.left)
  earlier = position.answers.filter(answer => min(answer.heavier, answer.lighter) < pivot)
  too_heavy = row.filter(box => follows(earlier, box, pivot))
  too_light = row.filter(box => follows(earlier, pivot, box))
  heavier = position.said_heavier(pivot).filter(box => not too_heavy.has(box))
  lighter = position.said_lighter(pivot).filter(box => not too_light.has(box))
  to_weigh = row.filter(box => box != pivot and not are_related(position.answers, box, pivot))
  expect too_heavy.size <= row.size / 2 and too_light.size <= row.size / 2
  expect position.asks(pivot, to_weigh[0]) and progress.step == 2

  // The boxes that are ruled out may be in any order.
  expect progress.piles.map(each => pile(each.label, each.boxes.sorted())) == [
    pile("Pivot", [pivot]),
    pile("Heavier", heavier),
    pile("Lighter", lighter),
    pile("To weigh", to_weigh),
    pile("Too heavy", too_heavy),
    pile("Too light", too_light),
  ]
}

fn expect_auditor(position: Position, progress: Progress) {
  (row, suspect) = (position.row(), progress.piles[0].boxes[0])
  for cleared in row[..suspect] {
    expect max(position.said_heavier(cleared).size, position.said_lighter(cleared).size)
      > row.size / 2
  }

  // It counts from the left, and stops at the first box that it hasn't asked about.
  (above, below) = (position.said_heavier(suspect), position.said_lighter(suspect))
  next = row.filter(box => box != suspect and not above.has(box) and not below.has(box))[0]
  (heavier, lighter) = (above.filter(box => box < next), below.filter(box => box < next))
  expect max(heavier.size, lighter.size) <= row.size / 2
  expect position.asks(suspect, next) and progress.step == 2
  expect progress.piles == [
    pile("Suspect", [suspect]),
    pile("Heavier", heavier),
    pile("Lighter", lighter),
    pile("Cleared", row[..suspect]),
  ]
}

fn expect_detective(position: Position, progress: Progress) {
  row = position.row()
  middle = (row.size + 1) / 2
  places = model.possible_places(position.answers, row.size)
  suspects = row.filter(box => places[box].has(middle))
  expect progress.step == 2
  expect progress.piles == [
    pile("Suspects", suspects),
    pile("Too heavy", row.filter(box => places[box].all(place => place < middle))),
    pile("Too light", row.filter(box => places[box].all(place => place > middle))),
  ]

  // Any two suspects share the middle place, so they're as unlike as the places that they don't
  // share.
  Question { left, right } = position.question
  expect suspects.has(left) and suspects.has(right)
  for at, a in suspects {
    for b in suspects[at + 1..] {
      expect are_related(position.answers, a, b)
        or unshared(places[left], places[right]) <= unshared(places[a], places[b])
    }
  }
}

fn unshared(a: [Int], b: [Int]) -> Int {
  a.count(place => not b.has(place)) + b.count(place => not a.has(place))
}
