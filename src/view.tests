// A Session runs the view with no terminal.

import ./level { Level, Row }
import ./machine { Machine }
import ./testing/codes { backspace, ctrl_h, down, enter, left, right, up }
import ./testing/layout { draw, screen_after }

test "an arrow or a box's letter answers, and other letters don't" {
  expect screen_after("").contains("Which is heavier, A or B?")
  expect screen_after(each(left, "a", "A")).contains("Which is heavier, A or C?")
  expect screen_after(each(right, "b")).contains("Which is heavier, B or C?")
  expect screen_after("c") == screen_after("")
}

test "a contradiction is refused with its chain, until the next answer" {
  refused = screen_after("bccdddea")
  expect refused.contains("Refused! A can't be heavier than E. You said:")
  expect refused.contains("E  >  D  >  A") and refused.contains("#7    #5")
  expect refused.contains("Score 7 ")
  expect screen_after("bccdddeae") == screen_after("bccdddee")
}

test "a question that's already settled has a warning, whichever box is the heavier" {
  warning = "Your answers already settle this one."
  expect screen_after("bc").contains("A or C?") and screen_after("bc").contains(warning)
  expect not screen_after("b").contains(warning)

  // The Auditor is told that B > A > C.
  audit = screen_after("m" + up + up + "{enter}baaa")
  expect audit.contains("B or C?") and audit.contains(warning)
}

test "the machine names its box, and the score is judged" {
  expect screen_after("aaaa").contains("A is the heaviest.")
  expect screen_after("aaaa")
    .contains("It needed 4 questions. Crueler answers would cost it 6 more.")
  expect screen_after(right.repeat(10)).contains("It needed 10 questions. ★ Nobody")
}

test "a rewind asks the question again, and says what was chosen last time" {
  screen = screen_after("bc" + each(up, backspace))
  expect screen.contains("Score 1 ") and screen.contains("Which is heavier, B or C?")
  expect screen.contains("Last time you chose C. Would B be crueler?")
  expect screen.contains("#1 B>A │ #2 C>B")
}

test "Backspace rewinds on a terminal that sends it as Ctrl-H" {
  expect screen_after("bc{ctrl_h}") == screen_after("bc" + up)
}

test "replaying undoes a restart" {
  expect screen_after("bccr").contains("Score 0 ")
  expect screen_after("bccr" + down.repeat(4)) == screen_after("bcc")
}

test "a game can be played, restarted and left with Caps Lock on" {
  expect screen_after("BC").contains("Score 2 ")
  expect screen_after("BCR").contains("Score 0 ")
  expect screen_after("BCR" + down).contains("Score 1 ")
  expect screen_after("BCR" + down + "M").contains("Choose a machine")

  var app = App.new(), session = ui.Session.new((80, 23))
  session.send_keys(each("{enter}BCQY", "{enter}BCMQY"))
  _ = draw(edit session, edit app)
  expect session.has_quit()
}

test "the help offers a rewind or a replay only when there's one to make" {
  expect screen_after("").contains("← A  → B  ? hint  m menu  q quit")
  expect screen_after("b").contains("← B  → C  ↑ rewind  r restart  ? hint  m menu  q quit")
  expect screen_after("br").contains("← A  → B  ↓ replay  ? hint  m menu  q quit")
}

test "a rewind clears a refusal" { expect not screen_after("bca" + up).contains("Refused") }

test "a refusal keeps the tape, and is cleared by a replay, a restart or the menu" {
  rewound = "bcc" + up
  key = each(down, "r", "m{enter}")
  expect screen_after(rewound + "a").contains("Refused")
  expect screen_after(rewound + "a" + key) == screen_after(rewound + key)
}

test "the tape follows a long story" {
  expect screen_after(right.repeat(10)).contains("#10 E>C")
  expect screen_after(right.repeat(10) + "r").contains("│ #1 B>A")
}

test "the plan pane marks the current step, and shows the machine's piles" {
  screen = screen_after("ac")
  expect screen.contains("▶ Weigh the champion")
  expect screen.contains("Champion    C ") and screen.contains("Has beaten  A ")
  expect screen.contains("Must face   B D E ")
}

test "the mark moves through the Judge's and the Referee's plans" {
  judge = "m" + down.repeat(3) + enter
  expect screen_after(judge).contains("▶ Award gold and silver")
  expect screen_after(judge + "a").contains("▶ Weigh the next box against silver")
  expect screen_after(judge + "ac").contains("▶ If it wins, weigh it against gold")

  referee = "m" + down.repeat(4) + enter
  expect screen_after(referee + "bda").contains("▶ Hold a knockout")
  expect screen_after(referee + "bdaa").contains("▶ Play off the boxes")
}

test "the other pane shows what was said, what follows, and the places that are left" {
  screen = screen_after("bc")
  expect screen.contains("      BC > A             ··━━━ ")
  expect screen.contains("       C > B > A         ·━━━· ")
  expect screen.contains("           C > AB        ◆━━·· ")
  expect screen.contains("           D             ◆━━━━ ")
}

test "the weights are shown only at the end" {
  expect not screen_after("aaa").contains("kg")
  screen = screen_after("bbbbb")
  expect screen.contains("10 kg   51 kg   12 kg   13 kg   14 kg")
  expect screen.contains("B  51 kg  ■") and screen.contains("A  10 kg  ■")
  expect not screen_after("bbbbb" + up).contains("kg")
}

test "the menu chooses the machine and the row, and wraps around" {
  screen = screen_after("m" + up + left + enter)
  expect screen.contains("The Detective wants the middle one") and screen.contains("│  I  │")
  expect screen_after("m" + down + right + enter).contains("Score 0 of a possible 14")
}

test "the menu doesn't lose a game, finished or not, and R starts it again" {
  expect screen_after("bcm{enter}") == screen_after("bc")
  expect screen_after("aaaam{enter}") == screen_after("aaaa")
  expect screen_after("aaaam{enter}r").contains("Score 0 of a possible 10, best 4")
}

test "only a finished game sets the best score, and a worse one doesn't lower it" {
  expect screen_after("bccm").contains("[-/10]")
  expect screen_after("aaaam").contains("[4/10]")
  expect screen_after(right.repeat(10) + "raaaam").contains("[★ 10/10]")
}

test "choosing another level drops the game, along with its tape and its refusal" {
  (away, back) = each((down, up), (right, left))
  played = each("bca", "bc" + up)
  expect screen_after("{played}m{away}{enter}m{back}{enter}") == screen_after("")
}

test "a level's best score is its own" {
  menu = screen_after("aaaam{right}{enter}aaaaaam{down}")
  expect menu.contains("The Skeptic     the heaviest          4/10        6/21        -/36 ")
  expect menu.contains("The Librarian   the heaviest           -/8       [-/14]       -/21 ")
  expect not menu.contains("★")
  expect screen_after("aaaam{right}{enter}").contains("Score 0 of a possible 21\n")
}

test "the menu gives each level's top score" {
  level = Level { machine: each(Machine.all), row: each(Row.all) }
  menu = screen_after("m" + down.repeat(Int(level.machine)) + right.repeat(Int(level.row)))
  line = menu.lines().first_where(line => line.contains("[")) else panic("nothing is selected")
  expect line.contains(level.machine.title) and line.contains("[-/{level.top_score()}]")
}

test "the menu labels its columns, says what each machine wants, and quotes the one that's chosen" {
  machine = each(Machine.all)
  menu = screen_after("m" + down.repeat(Int(machine)))
  expect menu.contains("wants              5 boxes     7 boxes     9 boxes")
  expect menu.contains("“{machine.motto()}”")
  for listed in Machine.all {
    expect menu.contains(listed.title.pad_end(16) + listed.goal.title)
  }
}

test "the menu has all eight machines, with the Prosecutor after the Librarian" {
  menu = screen_after("m" + down + down)
  names =
    menu.lines().filter_map(line => line.cut_text("│ The ").1).map(rest => "{rest.cut(' ').0}")
  expect names.join(" ") == "Skeptic Librarian Prosecutor Judge Referee Gambler Auditor Detective"
  expect menu.contains("The Prosecutor  the heaviest          [-/6]       -/11        -/16 ")
  expect menu.contains("“Just a few more questions, if you don't mind.”")
}

test "a level has a star only for its top score, whichever level is selected" {
  away = each("", right, down)
  expect screen_after(right.repeat(10) + "m" + away).count("★") == 1
  expect screen_after(right.repeat(10) + "m" + away).contains("★ 10/10")

  one_short = screen_after("aadddeeeem" + away)
  expect one_short.contains("9/10") and not one_short.contains("★")
}

test "Esc opens the menu on the level that's being played, where a game's keys do nothing" {
  var app = App.new(), session = ui.Session.new((80, 23))
  session.send_keys(down + "{enter}a")
  session.send_event(:key(:escape, :plain))
  session.send_keys("abcr{backspace}")
  expect draw(edit session, edit app).text().contains("[-/8]")
  expect app.game.score() == 1
}

test "nothing is cut off at 80 by 23 or 24, in any level" {
  var app = App.new(), session = ui.Session.new((80, each(23, 24)))
  app.move_selection(machines: each(0..Machine.all.size), rows: each(0..Row.all.size))
  expect not draw(edit session, edit app).text().contains("…")

  // Of any two turns, at least one is accepted.
  app.play()
  for turn in 0..2 * app.game.level.top_score() {
    session.send_keys(if turn % 2 == 0 { left } else { right })

    // The tape marks its own scrolling with an ellipsis.
    expect not draw(edit session, edit app).text().replace("\n…", "").contains("…")
  }

  expect app.game.move() is :announce(_)
}

test "a window that's too small says so" {
  size =
    each((79, 23), (79, 24), (80, 22), (80, 12), (80, 5), (80, 1), (20, 14), (200, 8), (20, 60))
  var app = App.new(), session = ui.Session.new(size)
  expect draw(edit session, edit app).text().contains("Enlarge the window")

  // The game still plays, and still says so.
  for key in [enter, "a", "a", "a", "a", "q"] {
    session.send_keys(key)
    expect draw(edit session, edit app).text().contains("Enlarge the window")
  }

  expect app.game.move() == :announce(0)
}

test "the warning names 80×23, and is only for a window that's under that" {
  (columns, rows) = (each(79, 80, 81), each(22, 23, 24))
  var app = App.new(), session = ui.Session.new((columns, rows))
  session.send_keys(each("", enter))
  expect draw(edit session, edit app).text().contains("Enlarge the window to 80×23 to see it all.")
    == (columns < 80 or rows < 23)
}

test "80 by 23 has room for the Gambler's plan and piles, and for nine boxes and their key" {
  screen = screen_after("m" + up.repeat(3) + left + enter)
  expect screen.contains("1 Bet on the leftmost box") and screen.contains("and bet again.")
  for label in ["Pivot", "Heavier", "Lighter", "To weigh", "Too heavy", "Too light"] {
    expect screen.contains("│ {label} ")
  }

  for box in "ABCDEFGHI".chars { expect screen.contains(" {box}             ━━━━◆━━━━ ") }
  expect screen.contains("said  follows  ◆ the wanted place")
}

test "a window that's large enough has the same screen, with margins" {
  var app = App.new(), session = ui.Session.new((100, 29))
  session.send_keys("{enter}bca")
  lines = draw(edit session, edit app)
    .text()
    .lines()[3..26]
    .map(line => "{line.trim_prefix(" ".repeat(10))}")
  expect lines.join("\n") == screen_after("bca").trim_end()
  expect not screen_after("bca").contains("Enlarge")
}

test "any keys can be pressed on a screen of any size" (columns: u8, rows: u8, choices: List<u8>) {
  var app = App.new(), session = ui.Session.new((Int(columns), Int(rows)))
  _ = draw(edit session, edit app)
  for choice in choices.first_items(100) {
    events = session.active_events()
    session.send_event(events[choice % events.size])
    _ = draw(edit session, edit app)
    expect app.game.score() <= app.game.level.top_score()
  }
}

test "the first menu offers to play, and warns of nothing" {
  var app = App.new(), session = ui.Session.new((80, 23))
  session.send_keys(each("", down, down + up))
  menu = draw(edit session, edit app).text()
  expect menu.contains("enter play  q quit") and not menu.contains("drops")
}
