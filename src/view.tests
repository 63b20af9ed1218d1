// The view in windows of different sizes.
import ./level { Row }
import ./machine { Machine }
import ./testing/codes { enter, left, right, up }
import ./testing/layout { draw, screen_after }

test "nothing is cut off at 80 by 23 or 24, in any level" {
  var app = App.new(), session = ui.Session.new((80, each(23, 24)))
  app.move_selection(machines: each(0..Machine.all.size), rows: each(0..Row.all.size))
  expect not draw(edit session, edit app).text().contains("…")

  // Of any two turns, at least one is accepted.
  app.play()
  for turn in 0..2 * app.game.level.top_score() {
    session.send_keys(if turn % 2 == 0 { left } else { right })

    // The tape marks its own scrolling with an ellipsis.
    expect not draw(edit session, edit app).text().replace("\n…", "").contains("…")
  }

  expect app.game.move() is :announce(_)
}

test "a window that's too small says so" {
  size =
    each((79, 23), (79, 24), (80, 22), (80, 12), (80, 5), (80, 1), (20, 14), (200, 8), (20, 60))
  var app = App.new(), session = ui.Session.new(size)
  expect draw(edit session, edit app).text().contains("Enlarge the window")

  // The game still plays, and still says so.
  for key in [enter, "a", "a", "a", "a", "q"] {
    session.send_keys(key)
    expect draw(edit session, edit app).text().contains("Enlarge the window")
  }

  expect app.game.move() == :announce(0)
}

test "the warning names 80×23, and is only for a window that's under that" {
  (columns, rows) = (each(79, 80, 81), each(22, 23, 24))
  var app = App.new(), session = ui.Session.new((columns, rows))
  session.send_keys(each("", enter))
  expect draw(edit session, edit app).text().contains("Enlarge the window to 80×23 to see it all.")
    == (columns < 80 or rows < 23)
}

test "80 by 23 has room for the Gambler's plan and piles, and for nine boxes and their key" {
  screen = screen_after("m" + up.repeat(3) + left + enter)
  expect screen.contains("1 Bet on the leftmost box") and screen.contains("and bet again.")
  for label in ["Pivot", "Heavier", "Lighter", "To weigh", "Too heavy", "Too light"] {
    expect screen.contains("│ {label} ")
  }

  for box in "ABCDEFGHI".chars { expect screen.contains(" {box}             ━━━━◆━━━━ ") }
  expect screen.contains("said  follows  ◆ the wanted place")
}

test "a window that's large enough has the same screen, with margins" {
  var app = App.new(), session = ui.Session.new((100, 29))
  session.send_keys("{enter}bca")
  lines = draw(edit session, edit app)
    .text()
    .lines()[3..26]
    .map(line => "{line.trim_prefix(" ".repeat(10))}")
  expect lines.join("\n") == screen_after("bca").trim_end()
  expect not screen_after("bca").contains("Enlarge")
}

test "any keys can be pressed on a screen of any size" (columns: u8, rows: u8, choices: List<u8>) {
  var app = App.new(), session = ui.Session.new((Int(columns), Int(rows)))
  _ = draw(edit session, edit app)
  for choice in choices.first_items(100) {
    events = session.active_events()
    session.send_event(events[choice % events.size])
    _ = draw(edit session, edit app)
    expect app.game.score() <= app.game.level.top_score()
  }
}
