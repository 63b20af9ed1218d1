// The machines that look for the second heaviest box.
import ../move { Move, ask, pile }
import ../story { BoxId, Story }

// Walks along the row, and keeps the best two so far on a podium.
pub fn judge(story: Story) -> Move {
  row = story.row()
  is_in_order = story.said(0, 1) else return ask(0, 1, step: 1, piles: [pile("Waiting", row[2..])])
  var gold = row[0], silver = row[1]
  if not is_in_order { swap(edit gold, edit silver) }

  for box in row[2..] {
    piles = [
      pile("Gold", [gold]),
      pile("Silver", [silver]),
      pile("Challenger", [box]),
      pile("Waiting", row[box + 1..]),
    ]

    beats_silver = story.said(box, silver) else return ask(box, silver, step: 2, piles: piles)
    if not beats_silver { continue }

    beats_gold = story.said(box, gold) else return ask(box, gold, step: 3, piles: piles)
    if beats_gold { (gold, silver) = (box, gold) } else { silver = box }
  }

  :announce(silver)
}

// Holds a knockout, and then a play-off among the boxes that lost to its champion.
pub fn referee(story: Story) -> Move {
  // The odd box out rests at each end by turns. Otherwise the box at one end would always have the
  // longest road to the final, and holding down one key would be the best play.
  var field = story.row(), rests_left = true
  while field.size > 1 {
    resting = field.size % 2
    (from, to) = if rests_left { (resting, field.size) } else { (0, field.size - resting) }
    var winners = List<BoxId>()
    for at in from..to by 2 {
      (a, b) = (field[at], field[at + 1])
      a_wins = story.said(a, b) else return ask(a, b, step: 1, piles: [
        pile("To play", field[at..to]),
        pile("Through", winners),
        pile("Resting", field[..from] + field[to..]),
      ])

      winners.push(if a_wins { a } else { b })
    }

    field = field[..from] + winners + field[to..]
    rests_left = not rests_left
  }

  play_off(story, champion: field[0])
}

fn play_off(story: Story, champion: BoxId) -> Move {
  victims = story.row().filter(box => story.said(champion, box) == true)
  var leader = victims[0]
  for at in 1..victims.size {
    box = victims[at]
    takes_lead = story.said(box, leader) else return ask(box, leader, step: 2, piles: [
      pile("Champion", [champion]),
      pile("Leader", [leader]),
      pile("To play", victims[at..]),
    ])

    if takes_lead { leader = box }
  }

  :announce(leader)
}
