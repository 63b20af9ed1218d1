// Games that end short and are looked back on, played by the keys and read from a screen of 80
// by 23.
import ./level { Level, Row }
import ./machine { Machine }
import ./testing/player { Player }

fn player_after(machine: Machine, answers: Str) -> Player {
  var player = Player.new(Level { machine, row: :short })
  player.say(answers)
  player
}

fn expect_result(player: Player, points: Int, slips: Str) {
  expect player.shows("It needed {points} questions.")
  expect player.screen[7].text().trim() == "✗ {slips}"
}

fn shows_any_cost(player: Player) -> Bool { player.shows("cost") or player.shows("✗") }

test "no cost is shown until the game ends, and then each slip is listed and marked" {
  var player = player_after(:skeptic, "A>B A>C A>D")
  expect not shows_any_cost(player)
  player.rewind()
  expect player.shows("Last time you chose A. Would") and not shows_any_cost(player)

  player.say("A>D A>E")
  expect_result(player, 4, "#2 cost 1, #3 cost 2, #4 cost 3")
  expect player.shows("#1 A>B   #2 A>C✗  #3 A>D✗  #4 A>E✗")
}

test "a cost stays known through a restart, the menu, a replay and the same answer by hand" {
  var player = player_after(:skeptic, "A>B A>C A>D A>E")
  player.restart()
  player.resume_from_menu()
  player.replay()
  player.say("A>C")
  expect player.shows("Last time you chose A, which cost 2 points.")
  expect player.shows("#1 A>B   #2 A>C✗│ #3 A>D✗  #4 A>E✗")
}

test "an answer that was dropped from the tape is new when it's given again" {
  var player = player_after(:skeptic, "A>B A>C A>D A>E")
  for _ in 0..3 { player.rewind() }
  player.say("C>A")
  player.rewind()
  player.say("A>C")
  expect not shows_any_cost(player)
}

test "the slips of nine boxes with the left arrow alone" {
  (machine, points, slips) = each(
    (Machine.detective, 16, "#7 cost 1, #9 cost 1, #12 cost 1"),
    (Machine.librarian, 17, "#2 cost 1, #5 cost 1, #11 cost 1, #15 cost 1"),
    (Machine.auditor, 24, "#22 cost 1, #23 cost 2, #24 cost 9"),
  )

  var player = Player.new(Level { machine, row: :long })
  for _ in 0..points { expect player.choose(:left) }
  expect_result(player, points, slips)
}
