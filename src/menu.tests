// The menu's levels and best scores, and what a visit does to a game, played by the keys and read
// from a screen of 80 by 23.
import extra/term_ui as ui
import ./app { App }
import ./level { Level, Row }
import ./machine { Machine }
import ./testing/codes { down, enter, escape, left, right, up }
import ./testing/layout { draw, screen_after }
import ./testing/player { Player, player_after }

fn expect_menu(player: Player, offer: Str, warning: Str = "") {
  expect player.screen.menu_warning().text().trim() == warning
  expect player.screen.help().text().trim_end()
    == "up previous  down next  left fewer boxes  right more boxes  enter {offer}  q quit"
  expect player.shows("Choose a machine") and player.shows("”") and not player.shows("…")
}

test "the first menu offers to play, and warns of nothing" {
  var app = App.new(), session = ui.Session.new((80, 23))
  session.send_keys(each("", down, down + up))
  menu = draw(edit session, edit app).text()
  expect menu.contains("enter play  q quit") and not menu.contains("drops")
}

test "the menu has all eight machines, with the Prosecutor after the Librarian" {
  menu = screen_after("m" + down + down)
  names =
    menu.lines().filter_map(line => line.cut_text("│ The ").1).map(rest => "{rest.cut(' ').0}")
  expect names.join(" ") == "Skeptic Librarian Prosecutor Judge Referee Gambler Auditor Detective"
  expect menu.contains("The Prosecutor  the heaviest          [-/6]       -/11        -/16 ")
  expect menu.contains("“Just a few more questions, if you don't mind.”")
}

test "the menu labels its columns, says what each machine wants, and quotes the one that's chosen" {
  machine = each(Machine.all)
  menu = screen_after("m" + down.repeat(Int(machine)))
  expect menu.contains("wants              5 boxes     7 boxes     9 boxes")
  expect menu.contains("“{machine.motto()}”")
  for listed in Machine.all {
    expect menu.contains(listed.title.pad_end(16) + listed.goal.title)
  }
}

test "the menu chooses the machine and the row, and wraps around" {
  screen = screen_after("m" + up + left + enter)
  expect screen.contains("The Detective wants the middle one") and screen.contains("│  I  │")
  expect screen_after("m" + down + right + enter).contains("Score 0 of a possible 14")
}

test "the menu gives each level's top score" {
  level = Level { machine: each(Machine.all), row: each(Row.all) }
  menu = screen_after("m" + down.repeat(Int(level.machine)) + right.repeat(Int(level.row)))
  line = menu.lines().first_where(line => line.contains("[")) else panic("nothing is selected")
  expect line.contains(level.machine.title) and line.contains("[-/{level.top_score()}]")
}

test "only a finished game sets the best score, and a worse one doesn't lower it" {
  expect screen_after("bccm").contains("[-/10]")
  expect screen_after("aaaam").contains("[4/10]")
  expect screen_after(right.repeat(10) + "raaaam").contains("[★ 10/10]")
}

test "a level's best score is its own" {
  menu = screen_after("aaaam{right}{enter}aaaaaam{down}")
  expect menu.contains("The Skeptic     the heaviest          4/10        6/21        -/36 ")
  expect menu.contains("The Librarian   the heaviest           -/8       [-/14]       -/21 ")
  expect not menu.contains("★")
  expect screen_after("aaaam{right}{enter}").contains("Score 0 of a possible 21\n")
}

test "a level has a star only for its top score, whichever level is selected" {
  away = each("", right, down)
  expect screen_after(right.repeat(10) + "m" + away).count("★") == 1
  expect screen_after(right.repeat(10) + "m" + away).contains("★ 10/10")

  one_short = screen_after("aadddeeeem" + away)
  expect one_short.contains("9/10") and not one_short.contains("★")
}

test "the menu doesn't lose a game, finished or not, and R starts it again" {
  expect screen_after("bcm{enter}") == screen_after("bc")
  expect screen_after("aaaam{enter}") == screen_after("aaaa")
  expect screen_after("aaaam{enter}r").contains("Score 0 of a possible 10, best 4")
}

test "choosing another level drops the game, along with its tape and its refusal" {
  (away, back) = each((down, up), (right, left))
  played = each("bca", "bc" + up)
  expect screen_after("{played}m{away}{enter}m{back}{enter}") == screen_after("")
}

test "Enter returns to a finished game, whose slips can still be mended" {
  var player = player_after("A>B A>C A>D A>E")
  ending = copy player.screen
  player.press(escape)
  expect player.shows("[4/10]")
  expect_menu(player, offer: "resume")

  player.press(enter)
  expect player.shows("A is the heaviest.") and player.shows("#2 cost 1, #3 cost 2, #4 cost 3")
  expect player.screen == ending

  player.rewind_to_slip()
  expect player.shows("A or E?") and player.shows("Last time you chose A, which cost 3 points.")
}

test "a finished game that was helped is still helped after the menu, until R starts a new one" {
  var player = player_after("")
  player.take_hint()
  for _ in 0..10 { expect player.choose(:right) }
  ending = copy player.screen
  player.resume_from_menu()
  expect player.shows("It needed 10 questions, with help.") and player.screen == ending
  expect not player.shows("best") and not player.shows("★")

  player.restart()
  player.replay()
  expect player.screen == player_after("").screen
  player.press("q")
  expect player.has_quit()
}

test "the menu warns before Enter drops a game, even one whose answers are all rewound" {
  var player = player_after("A>B")
  player.press("rm" + down)
  expect player.shows("[-/8]")
  expect_menu(player, "play", "Enter drops your game against the Skeptic with 5 boxes.")
  player.press(up)
  expect_menu(player, offer: "resume")

  player.press(down + enter + down)
  expect player.shows("The Librarian wants") and player.shows("Score 0 of")
  player.press("m" + up)
  expect_menu(player, offer: "play")
}

test "whatever is being played and whatever is selected, the menu says what Enter would do" {
  set_time_limit(120s)
  (machine, row) = (each(Machine.all), each(Row.all))
  var player = Player.new(Level { machine, row })
  has_answered = each(false, true)
  if has_answered { expect player.choose(:left) } else { player.take_hint() }
  opponent = machine.name[..1].upper_ascii() + machine.name[1..]
  warning = "Enter drops your game against the {opponent} with {row.size} boxes."

  // The selection wraps around, so this visits each level once, starting with her own.
  player.press("m")
  for step in 0..Machine.all.size * Row.all.size {
    if not has_answered {
      expect_menu(player, offer: "play")
    } else if step == 0 {
      expect_menu(player, offer: "resume")
    } else {
      expect_menu(player, offer: "play", warning)
    }

    player.press(if (step + 1) % Row.all.size == 0 { right + down } else { right })
  }

  player.press(enter)
  expect player.shows(if has_answered { "Score 1 of" } else { "Helped · Score 0 of" })
}

test "the menu warns on another row of the same machine, and offers to resume on the game's own" {
  var player = player_after("A>B", :judge, :medium)
  player.press("m" + left)
  expect player.shows("The Judge       the runner-up         [-/7]")
  expect_menu(player, "play", "Enter drops your game against the Judge with 7 boxes.")
  player.press(right)
  expect_menu(player, offer: "resume")
}
