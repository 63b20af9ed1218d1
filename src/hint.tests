// Games with hints, played by the keys and read from a screen of 80 by 23.
import ./machine { Machine }
import ./testing/codes { down, enter, up }
import ./testing/player { player_after }

test "a hint takes a refusal's place, and the top score with help earns nothing" {
  var player = player_after("A>B B>C C>D E>D", :prosecutor)
  player.take_hint()
  expect player.shows("Choosing A can reach 5.   Choosing E can reach 6.")
  expect player.shows("Helped · Score 4 of")

  player.say("E>A")
  expect not player.shows("Choosing")
  player.say("C>E")
  expect player.shows("Refused!")
  player.take_hint()
  expect player.shows("Choosing C would be refused.   Choosing E can reach 6.")
  expect not player.shows("Refused!")

  player.say("E>C")
  expect player.shows("It needed 6 questions, with help.")
  expect not player.shows("★") and not player.shows("best")
  player.press("m")
  expect player.shows("[-/6]") and not player.shows("★")
  player.press("{enter}r")
  expect player.shows("Score 0 of") and not player.shows("Helped")
}

test "a game stays helped until R starts a new one, which can earn the star" {
  var player = player_after("A>B A>C A>D A>E")
  ending = copy player.screen
  player.take_hint()
  expect player.screen == ending

  player.rewind_to_slip()
  player.take_hint()
  expect player.shows("Choosing A can reach 4.   Choosing E can reach 7.")
  for _ in 0..3 { player.rewind() }
  player.resume_from_menu()
  expect player.shows("Helped · Score 0 of a possible 10, best 4") and player.shows("#4 A>E✗")

  player.restart()
  fresh = copy player.screen
  expect not player.shows("Helped") and player.screen.tape().text().is_blank()
  player.replay()
  expect player.screen == fresh

  for _ in 0..10 { expect player.choose(:right) }
  expect player.shows("It needed 10 questions. ★") and player.shows("best 10")
}

test "an earlier best and its star stay, though the same game is replayed with help" {
  var player = player_after("A>B B>C C>D E>D E>A E>C", :prosecutor)
  player.rewind()
  player.take_hint()
  player.replay()
  expect player.shows("with help") and player.shows("best 6") and not player.shows("★")
  player.press("m")
  expect player.shows("[★ 6/6]")
}

test "a key that does nothing leaves a hint, and the menu takes it away" {
  var player = player_after("")
  player.take_hint()
  hinted = copy player.screen
  player.press(each(up, down, "s", "c", "?"))
  expect player.screen == hinted

  player.resume_from_menu()
  expect player.shows("Helped") and not player.shows("Choosing")
}

test "the first hints with nine boxes" {
  (machine, answers, hint) = each(
    (Machine.prosecutor, "", "Choosing A can reach 16.   Choosing B can reach 15."),
    (Machine.librarian, "A>B", "Choosing B can reach 20.   Choosing C can reach 21."),
    (Machine.gambler, "A>B", "Choosing A can reach 36.   Choosing C can reach 29."),
  )

  var player = player_after(answers, machine, :long)
  player.take_hint()
  expect player.shows(hint)
}

test "a refusal takes a hint's place, and neither is there after the menu and Q" {
  var player = player_after("B>A C>B")
  player.take_hint()
  expect player.shows("Choosing A would be refused.   Choosing C can reach 10.")
  player.say("A>C")
  expect player.shows("C  >  B  >  A") and not player.shows("Choosing")

  for key in ["m", "q", "n", enter] { player.press(key) }
  expect player.screen.message()
    == ["", "Your answers already settle this one. Don't contradict yourself!", ""]
  expect player.shows("Helped · Score 2 of")
}
