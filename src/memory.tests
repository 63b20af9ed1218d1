// Games in which a pair comes up again after its answer has dropped off the tape, played by the
// keys and read from a screen of 80 by 23.
import ./testing/codes { down, enter, up }
import ./testing/player { Player, expect_result, player_after }

// Presses ↓ for each of these answers, and expects that to end the tape with it and score its
// point.
fn expect_given_again(edit player: Player, answers: Str) {
  for answer in answers.words() {
    score = player.answers.size + 1
    expect player.shows("↓ replay")
    player.replay()
    expect player.screen.tape().text().trim_end().trim_suffix("✗").ends_with("#{score} {answer}")
    expect player.shows("Score {score} of")
  }
}

fn expect_nothing_to_replay(edit player: Player) {
  before = copy player.screen
  player.replay()
  expect player.screen == before and not player.shows("replay") and not player.shows("Last time")
}

test "the advice recalls the latest accepted answer about the pair, without its cost" {
  var player = player_after("A>B A>C A>D A>E R A>B C>A B>C")
  expect player.shows("Refused!")
  player.restart()
  player.say("B>A")
  expect player.shows("B or C?") and not player.shows("Last time")

  player.restart()
  player.say("A>B")
  expect player.shows("Last time you chose C. Would A be crueler?")
  player.say("A>C")
  expect player.shows("Last time you chose A. Would D be crueler?")
}

test "↓ brings back dropped answers, even from two tries ago, and their costs are hidden" {
  var player = player_after("A>B B>C C>D E>D A>E", :prosecutor)
  expect_result(player, 5, "#5 cost 1")
  player.restart()
  player.say("B>A")
  expect player.shows("B or C?") and player.shows("Last time you chose B. Would C be crueler?")
  expect_given_again(edit player, "B>C C>D E>D")
  expect player.shows("Score 4 of") and player.shows("B or E?")
  expect_nothing_to_replay(edit player)

  player.say("E>B")
  expect_result(player, 5, "#2 cost 1")
  player.restart()
  player.say("A>B")
  expect_given_again(edit player, "B>C C>D E>D")
  expect not player.shows("✗") and player.shows("Last time you chose A. Would E be crueler?")
  expect_given_again(edit player, "A>E")
  expect_result(player, 5, "#5 cost 1")
}

test "↓ gives the later of two answers about a pair" {
  var player = player_after("A>B B>C C>D R B>A C>B R A>B", :prosecutor)
  expect_given_again(edit player, "C>B C>D")
  expect_nothing_to_replay(edit player)
}

test "a game that ends on ↓ has its slips and sets the best, and the next one remembers nothing" {
  var player = player_after("B>A C>A D>A A>E", :gambler)
  player.rewind()
  player.rewind()
  player.say("A>D")
  expect not player.shows("best")
  expect_given_again(edit player, "A>E")
  expect_result(player, 4, "#3 cost 3, #4 cost 3")
  expect player.shows("best 4") and not player.shows("Helped")

  // She goes to another level, and comes back.
  player.press("m{down}{enter}m{up}{enter}")
  expect player.shows("Score 0 of")
  expect_nothing_to_replay(edit player)
}

test "the memory lasts through the menu, shows under a warning, and ↑ takes back one answer" {
  var player = player_after("A>B C>A C>B C>D R B>A")
  player.resume_from_menu()
  expect_given_again(edit player, "C>B")
  expect player.shows("A or C?")
    and player.shows("already settle")
    and player.shows("Last time you chose C.")
  expect_given_again(edit player, "C>A C>D")
  expect player.shows("Score 4 of")

  player.rewind()
  expect player.shows("Score 3 of") and player.shows("#3 C>A │ #4 C>D")
  expect_given_again(edit player, "C>D")
}

test "↓ takes a hint away but not the help, and R on a helped game forgets every pair" {
  var player = player_after("A>B B>C", :prosecutor)
  player.rewind()
  player.rewind()
  player.say("B>A")
  player.take_hint()
  expect player.shows("Hint:") and not player.shows("Last time")
  expect_given_again(edit player, "B>C")
  expect not player.shows("Hint:") and player.shows("Helped")

  player.restart()
  expect_nothing_to_replay(edit player)
  player.say("A>B")
  expect_nothing_to_replay(edit player)
}

test "the memory lasts through S, and a helped game that ends on ↓ sets no best" {
  var player = player_after("A>B A>C A>D A>E")
  for _ in 0..3 { player.rewind_to_slip() }
  player.say("C>A")
  player.rewind()
  player.say("A>C")
  expect_given_again(edit player, "A>D A>E")

  player = player_after("B>A C>A D>A A>E", :gambler)
  player.rewind()
  player.rewind()
  player.say("A>D")
  player.take_hint()
  expect_given_again(edit player, "A>E")
  expect player.shows("It needed 4 questions, with help.") and not player.shows("best")
}

test "choosing another level forgets every pair" {
  var player = player_after("A>B R B>A")
  player.press("m{down}{enter}")
  expect player.shows("The Librarian") and player.shows("A or B?")
  expect not player.shows("replay") and not player.shows("Last time")
}

test "a remembered answer that contradicts the story is refused, just as its arrow is" {
  var player = player_after("A>B A>C R B>A C>B")
  expect player.shows("already settle") and player.shows("↓ replay")
  player.replay()
  expect player.shows("Refused! A can't be heavier than C.") and player.shows("C  >  B  >  A")
  expect player.shows("Score 2 of")
  expect player.screen == player_after("A>B A>C R B>A C>B A>C").screen

  // It's still remembered, for a story that it fits.
  player.restart()
  player.say("A>B")
  expect_given_again(edit player, "A>C")
}

const settled = "Your answers already settle this one. Don't contradict yourself!"

test "a settled question shows the answer that ↓ will give, even one that will be refused" {
  var player = player_after("A>B A>C R B>A C>B")
  expect player.shows("A or C?") and player.shows("↓ replay")
  expect player.screen.message() == ["", settled, "Last time you chose A."]
  player.replay()
  expect player.shows("C  >  B  >  A") and player.shows("Score 2 of")
  expect not player.shows("already settle") and not player.shows("Last time")

  player.rewind()
  player.replay()
  expect player.screen.message() == ["", settled, "Last time you chose A."]
  player.say("C>A")
  player.rewind()
  expect player.screen.message() == ["", settled, "Last time you chose C."]
  expect_given_again(edit player, "C>A")
}

test "a settled question recalls only an answer that was given, with no cost, and not with a hint" {
  var player = player_after("B>A C>B")
  expect player.screen.message() == ["", settled, ""]
  player.say("C>A C>D C>E")
  expect player.shows("It needed 5 questions.")

  player.restart()
  for _ in 0..2 { player.replay() }
  expect player.screen.message() == ["", settled, "Last time you chose C."]
  player.take_hint()
  expect player.shows("Hint:") and not player.shows("already settle")
  expect not player.shows("Last time")
}
