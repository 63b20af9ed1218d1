// These tests read the whole screen after every key, and judge it by the player's own record of her
// answers.
import ./level { Level }
import ./machine { Machine }
import ./testing/model
import ./testing/player { Line, Player, letter }

test "the screen is true throughout every game with five boxes" {
  set_time_limit(120s)
  var player = Player.new(Level { machine: each(Machine.all), row: :short })
  player.explore(expect_true_screen)
}

test "the screen is true throughout a game of any level" (level: Level, seed: u64) {
  set_time_limit(120s)
  var player = Player.new(level)
  player.wander(seed, expect_true_screen)
}

fn expect_true_screen(player: Player) { expect_true_implications(player) }

// The rows inside the pane on the right.
fn right_pane(player: Player) -> List<Line> { player.screen[10..21].map(line => line.part(44, 78)) }

// The place that the machine is after, where 1 is the heaviest.
fn wanted_place(level: Level) -> Int {
  match level.machine {
    :skeptic | :librarian => 1
    :judge | :referee => 2
    :gambler | :auditor | :detective => [3, 4, 5][Int(level.row)]
  }
}

fn expect_true_implications(player: Player) {
  answers = player.answers
  row = model.row(player.level.row.size)
  places = model.possible_places(answers, row.size)
  pane = right_pane(player)

  // The legend says which style means what.
  (said, deduced) = (pane[10].style_of("said"), pane[10].style_of("follows"))
  expect said != deduced

  for box in row {
    line = pane[1 + box]
    heavier = row.filter(other => model.follows(answers, other, box))
    lighter = row.filter(other => model.follows(answers, box, other))
    above = if heavier.is_empty() { "" } else { "{heavier.map(letter).join("")} > " }
    below = if lighter.is_empty() { "" } else { " > {lighter.map(letter).join("")}" }
    marks = List.filled_by(row.size, at => {
      if not places[box].has(at + 1) { return "·" }
      if at + 1 == wanted_place(player.level) { "◆" } else { "━" }
    })

    expect line.text().trim_end()
      == above.pad_start(11) + letter(box) + below.pad_end(13) + marks.join("")
    for other in heavier + lighter {
      was_asked = model.was_said(answers, box, other) or model.was_said(answers, other, box)
      expect line.style_of(letter(other)) == if was_asked { said } else { deduced }
    }
  }

  expect pane[1 + row.size..10].all(line => line.text().is_blank())
}
