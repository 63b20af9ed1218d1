// Games in which a pair comes up again after its answer has dropped off the tape, played by the
// keys and read from a screen of 80 by 23.
import ./level { Level, Row }
import ./machine { Machine }
import ./testing/player { Player }

// Each try but the first begins with R.
fn player_after(machine: Machine, tries: [Str]) -> Player {
  var player = Player.new(Level { machine, row: :short })
  for at, answers in tries {
    if at > 0 { player.restart() }
    player.say(answers)
  }

  player
}

test "the advice recalls the latest accepted answer about the pair, without its cost" {
  var player = player_after(:skeptic, ["A>B A>C A>D A>E", "A>B C>A B>C"])
  expect player.shows("Refused!")
  player.restart()
  player.say("B>A")
  expect player.shows("B or C?") and not player.shows("Last time")

  player.restart()
  player.say("A>B")
  expect player.shows("Last time you chose C. Would A be crueler?")
  player.say("A>C")
  expect player.shows("Last time you chose A. Would D be crueler?")
}
