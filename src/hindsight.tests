// Games that end short and are looked back on, played by the keys and read from a screen of 80
// by 23.
import ./level { Level }
import ./machine { Machine }
import ./testing/player { Player, expect_result, player_after }

fn shows_any_cost(player: Player) -> Bool { player.shows("cost") or player.shows("✗") }

fn expect_no_slip_to_go_to(edit player: Player) {
  before = copy player.screen
  player.rewind_to_slip()
  expect player.screen == before
}

// The score after each of this many presses of S.
fn scores_after_s(edit player: Player, presses: Int) -> List<Int> {
  List.filled_by(presses, _ => {
    player.rewind_to_slip()
    player.screen.header().text().cut_text("Score ").1?.cut(' ').0.to_int()
      else panic("it has no score")
  })
}

test "S goes back to the one slip, and the other answer earns the star" {
  var player = player_after("A>B B>C C>D E>D A>E", :prosecutor)
  expect_result(player, 5, "#5 cost 1")
  expect scores_after_s(edit player, 1) == [4]
  expect player.shows("A or E?") and player.shows("Last time you chose A, which cost 1 point.")

  player.say("E>A E>C")
  expect player.shows("It needed 6 questions. ★") and not shows_any_cost(player)
  expect_no_slip_to_go_to(edit player)
}

test "S goes back one slip at a time, and replaying brings back the result" {
  var player = player_after("A>B A>C A>D")
  expect_no_slip_to_go_to(edit player)
  player.say("A>E")
  ending = copy player.screen
  expect scores_after_s(edit player, 3) == [3, 2, 1]
  expect_no_slip_to_go_to(edit player)

  player.rewind()
  expect player.shows("Last time you chose A, which cost nothing.")
  for _ in 0..4 { player.replay() }
  expect player.screen == ending and player.shows("best 4")
}

test "the advice doesn't ask for a crueler answer than one that cost nothing" {
  var player = player_after("A>B A>C A>D A>E")
  player.restart()
  expect player.shows("Last time you chose A, which cost nothing.") and not player.shows("crueler")
  player.replay()
  expect player.shows("Last time you chose A, which cost 1 point. Would C be crueler?")
}

test "a different answer keeps the costs before it, and hides its own" {
  var player = player_after("A>B A>C A>D A>E")
  expect scores_after_s(edit player, 2) == [3, 2]
  player.say("D>A")
  expect player.shows("#1 A>B   #2 A>C✗  #3 D>A ")
  expect scores_after_s(edit player, 1) == [1]

  player.say("C>A C>B C>D")
  expect not shows_any_cost(player)
  expect_no_slip_to_go_to(edit player)
  player.say("C>E")
  expect_result(player, 5, "#4 cost 2, #5 cost 3")
}

test "a refusal takes the place of the warning and the last choice, and S clears a refusal" {
  var player = player_after("A>B C>A C>B C>D C>E")
  player.restart()
  player.say("A>B C>A")
  expect player.shows("already settle") and player.shows("Last time you chose C.")
  player.say("B>C")
  expect player.shows("Refused!") and not player.shows("Last time")
  expect_no_slip_to_go_to(edit player)

  player = player_after("A>B A>C A>D A>E")
  expect scores_after_s(edit player, 2) == [3, 2]
  player.say("D>A B>D")
  expect player.shows("Refused!")
  expect scores_after_s(edit player, 1) == [1] and not player.shows("Refused!")
}

test "no cost is shown until the game ends, and then each slip is listed and marked" {
  var player = player_after("A>B A>C A>D")
  expect not shows_any_cost(player)
  player.rewind()
  expect player.shows("Last time you chose A. Would") and not shows_any_cost(player)

  player.say("A>D A>E")
  expect_result(player, 4, "#2 cost 1, #3 cost 2, #4 cost 3")
  expect player.shows("#1 A>B   #2 A>C✗  #3 A>D✗  #4 A>E✗")
}

test "a cost stays known through a restart, the menu, a replay and the same answer by hand" {
  var player = player_after("A>B A>C A>D A>E")
  player.restart()
  player.resume_from_menu()
  player.replay()
  player.say("A>C")
  expect player.shows("Last time you chose A, which cost 2 points.")
  expect player.shows("#1 A>B   #2 A>C✗│ #3 A>D✗  #4 A>E✗")
}

test "an answer that was dropped from the tape is new when it's given again" {
  var player = player_after("A>B A>C A>D A>E")
  for _ in 0..3 { player.rewind() }
  player.say("C>A")
  player.rewind()
  player.say("A>C")
  expect not shows_any_cost(player)
}

test "the slips of nine boxes with the left arrow alone" {
  (machine, points, slips) = each(
    (Machine.detective, 16, "#7 cost 1, #9 cost 1, #12 cost 1"),
    (Machine.librarian, 17, "#2 cost 1, #5 cost 1, #11 cost 1, #15 cost 1"),
    (Machine.auditor, 24, "#22 cost 1, #23 cost 2, #24 cost 9"),
  )

  var player = Player.new(Level { machine, row: :long })
  for _ in 0..points { expect player.choose(:left) }
  expect_result(player, points, slips)
}
