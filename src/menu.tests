// Visits to the menu in the middle of a game or after it, played by the keys and read from a screen
// of 80 by 23.
import ./level { Level }
import ./testing/player { Player }

const escape = "\x1b"

fn player_after(answers: Str) -> Player {
  var player = Player.new(Level { machine: :skeptic, row: :short })
  player.say(answers)
  player
}

test "Enter returns to a finished game, whose slips can still be mended" {
  var player = player_after("A>B A>C A>D A>E")
  ending = copy player.screen
  player.press(escape)
  expect player.shows("[4/10]")

  player.press("\r")
  expect player.shows("A is the heaviest.") and player.shows("#2 cost 1, #3 cost 2, #4 cost 3")
  expect player.screen == ending

  player.rewind_to_slip()
  expect player.shows("A or E?") and player.shows("Last time you chose A, which cost 3 points.")
}

test "a finished game that was helped is still helped after the menu, until R starts a new one" {
  var player = player_after("")
  player.take_hint()
  for _ in 0..10 { expect player.choose(:right) }
  ending = copy player.screen
  player.resume_from_menu()
  expect player.shows("It needed 10 questions, with help.") and player.screen == ending
  expect not player.shows("best") and not player.shows("★")

  player.restart()
  player.replay()
  expect player.screen == player_after("").screen
  player.press("q")
  expect player.has_quit()
}
