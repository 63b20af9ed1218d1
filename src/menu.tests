// Visits to the menu in the middle of a game or after it, played by the keys and read from a screen
// of 80 by 23.
import ./level { Level, Row }
import ./machine { Machine }
import ./testing/codes { down, enter, escape, left, right, up }
import ./testing/player { Player, player_after }

fn expect_menu(player: Player, offer: Str, warning: Str = "") {
  expect player.screen.menu_warning().text().trim() == warning
  expect player.screen.help().text().trim_end()
    == "up previous  down next  left fewer boxes  right more boxes  enter {offer}  q quit"
  expect player.shows("Choose a machine") and player.shows("”") and not player.shows("…")
}

test "Enter returns to a finished game, whose slips can still be mended" {
  var player = player_after("A>B A>C A>D A>E")
  ending = copy player.screen
  player.press(escape)
  expect player.shows("[4/10]")
  expect_menu(player, offer: "resume")

  player.press(enter)
  expect player.shows("A is the heaviest.") and player.shows("#2 cost 1, #3 cost 2, #4 cost 3")
  expect player.screen == ending

  player.rewind_to_slip()
  expect player.shows("A or E?") and player.shows("Last time you chose A, which cost 3 points.")
}

test "a finished game that was helped is still helped after the menu, until R starts a new one" {
  var player = player_after("")
  player.take_hint()
  for _ in 0..10 { expect player.choose(:right) }
  ending = copy player.screen
  player.resume_from_menu()
  expect player.shows("It needed 10 questions, with help.") and player.screen == ending
  expect not player.shows("best") and not player.shows("★")

  player.restart()
  player.replay()
  expect player.screen == player_after("").screen
  player.press("q")
  expect player.has_quit()
}

test "the menu warns before Enter drops a game, even one whose answers are all rewound" {
  var player = player_after("A>B")
  player.press("rm" + down)
  expect player.shows("[-/8]")
  expect_menu(player, "play", "Enter drops your game against the Skeptic with 5 boxes.")
  player.press(up)
  expect_menu(player, offer: "resume")

  player.press(down + enter + down)
  expect player.shows("The Librarian wants") and player.shows("Score 0 of")
  player.press("m" + up)
  expect_menu(player, offer: "play")
}

test "whatever is being played and whatever is selected, the menu says what Enter would do" {
  set_time_limit(120s)
  (machine, row) = (each(Machine.all), each(Row.all))
  var player = Player.new(Level { machine, row })
  has_answered = each(false, true)
  if has_answered { expect player.choose(:left) } else { player.take_hint() }
  opponent = machine.name[..1].upper_ascii() + machine.name[1..]
  warning = "Enter drops your game against the {opponent} with {row.size} boxes."

  // The selection wraps around, so this visits each level once, starting with her own.
  player.press("m")
  for step in 0..Machine.all.size * Row.all.size {
    if not has_answered {
      expect_menu(player, offer: "play")
    } else if step == 0 {
      expect_menu(player, offer: "resume")
    } else {
      expect_menu(player, offer: "play", warning)
    }

    player.press(if (step + 1) % Row.all.size == 0 { right + down } else { right })
  }

  player.press(enter)
  expect player.shows(if has_answered { "Score 1 of" } else { "Helped · Score 0 of" })
}

test "the menu warns on another row of the same machine, and offers to resume on the game's own" {
  var player = player_after("A>B", :judge, :medium)
  player.press("m" + left)
  expect player.shows("The Judge       the runner-up         [-/7]")
  expect_menu(player, "play", "Enter drops your game against the Judge with 7 boxes.")
  player.press(right)
  expect_menu(player, offer: "resume")
}
