// Pressing Q with something to lose, played by the keys and read from a screen of 80 by 23.
import ./testing/codes { down, enter, escape, up }
import ./testing/layout { Screen }
import ./testing/player { Player, player_after }

fn written_rows(screen: Screen) -> List<Text> {
  screen.lines.map(line => "{line.text().trim()}").filter(text => not text.is_empty())
}

fn expect_asked(player: Player) {
  expect not player.has_quit()
  expect written_rows(player.screen) == [
    "Quit? Your game and best scores will be lost.",
    "Y quits. N or Esc goes back.",
    "y quit  n go back  escape go back",
  ]
  expect written_rows(player.screen_in((80, 24))) == written_rows(player.screen)
}

test "Q asks first, other keys do nothing, and going back keeps a refusal or a hint" {
  var player = player_after("B>A C>B A>C")
  expect player.shows("C  >  B  >  A") and player.shows("Score 2 of")
  if each(false, true) { player.take_hint() }
  before = copy player.screen
  for key in ["q", "Q", "A", "C", up, enter] {
    player.press(key)
    expect_asked(player)
  }

  player.press(each("n", "N", escape))
  expect player.screen == before and not player.has_quit()
  player.press(each("qy", "QY"))
  expect player.has_quit()
}

test "Q asks in the menu for a best score alone, and going back keeps the selection" {
  var player = player_after("A>B A>C A>D A>E")
  player.press("m{down}{enter}m")
  expect player.shows("[-/8]") and player.shows("enter play")
  player.press(each("", up))
  before = copy player.screen
  player.press("q")
  expect_asked(player)
  player.press(each("N", escape))
  expect player.screen == before
}

test "a window that shrinks still asks whether to quit, and the refusal outlasts that" {
  var player = player_after("B>A C>B A>C")
  before = copy player.screen
  player.press("q")
  player.resize((60, 20))
  expect player.shows("Enlarge the window to 80×23") and player.shows("Quit?")
  player.press("n")
  player.resize((80, 23))
  expect player.screen == before and player.shows("Refused!")
}
