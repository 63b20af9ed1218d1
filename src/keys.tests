// These tests press each key of README.md, in each form that a terminal may send it, and compare
// what it does with what it's meant to do. Some examples follow, read from the screen.
import extra/term_ui as ui
import ./app { App }
import ./machine { Machine }
import ./story { BoxId, max_boxes }
import ./testing/codes { backspace, ctrl_h, down, enter, escape, left, right, up }
import ./testing/layout { draw, screen_after }
import ./testing/model
import ./testing/player { letter, player_after }

type Key =
  | left
  | right
  | up
  | down
  | backspace
  | enter
  | escape
  | r
  | s
  | m
  | q
  | y
  | n
  | hint
  | box(BoxId)

fn all_keys() -> List<Key> {
  named: List<Key> = [
    :left,
    :right,
    :up,
    :down,
    :backspace,
    :enter,
    :escape,
    :r,
    :s,
    :m,
    :q,
    :y,
    :n,
    :hint,
  ]
  named + model.row(max_boxes).map(box => Key.box(box))
}

// Backspace is DEL on most terminals, and Ctrl-H on a VT100 and its like. Caps Lock makes a letter
// a capital.
fn Key.forms(self) -> List<Text> {
  match self {
    :left => [left, codes.application_left]
    :right => [right, codes.application_right]
    :up => [up, codes.application_up]
    :down => [down, codes.application_down]
    :backspace => [backspace, ctrl_h]
    :enter => [enter, codes.application_enter]
    :escape => [escape]
    :r => ["r", "R"]
    :s => ["s", "S"]
    :m => ["m", "M"]
    :q => ["q", "Q"]
    :y => ["y", "Y"]
    :n => ["n", "N"]
    :hint => ["?"]
    :box(box) => [letter(box), letter(box).lower_ascii()]
  }
}

fn apply_in_game(edit app: App, key: Key) {
  match key {
    :left => app.answer(:left)
    :right => app.answer(:right)
    :box(box) => if app.game.move() is :ask(question, _) {
      if box == question.left { app.answer(:left) }
      if box == question.right { app.answer(:right) }
    }
    :up | :backspace => if app.game.score() > 0 { app.rewind() }
    :down => app.replay()
    :r => app.restart()
    :s => if app.game.last_slip() is some(at) {
      for _ in at..app.game.score() { app.rewind() }
    }
    :hint => app.take_hint()
    :m | :escape => app.open_menu()
    :enter | :q | :y | :n => {}
  }
}

fn apply_in_menu(edit app: App, key: Key) {
  match key {
    :left => app.move_selection(rows: -1)
    :right => app.move_selection(rows: 1)
    :up => app.move_selection(machines: -1)
    :down => app.move_selection(machines: 1)
    :enter => app.play()
    :box(_) | :backspace | :escape | :r | :s | :m | :q | :y | :n | :hint => {}
  }
}

// Does what the key is meant to do, and returns whether it's meant to quit.
fn apply(edit app: App, key: Key) -> Bool {
  if app.is_confirming_quit {
    if key is :n | :escape { app.cancel_quitting() }
    return key is :y
  }

  if key is :q {
    if app.best.is_empty() and app.game.memory.is_empty() { return true }
    app.ask_about_quitting()
  }

  if app.selection is none { apply_in_game(edit app, key) } else { apply_in_menu(edit app, key) }
  false
}

// The keys that don't do just what they're meant to from this state, each with the form that's
// wrong.
fn broken_keys(before: App) -> List<(Key, Text)> {
  var broken = List<(Key, Text)>()
  for key in all_keys() {
    var wanted = before
    quits = apply(edit wanted, key)
    for form in key.forms() {
      var app = before, session = ui.Session.new((80, 23))
      session.send_keys(form)
      _ = draw(edit session, edit app)
      if app != wanted or session.has_quit() != quits { broken.push((key, form)) }
    }
  }

  broken
}

test "each key does its job and nothing else, at each point of a game, with a hint and in its menu" {
  set_time_limit(120s)
  var app = App.new()
  app.move_selection(machines: each(0..Machine.all.size), rows: 2)
  app.play()

  // Finish a game and replay it, so that there's a best score and a tape for a key to lose.
  while app.game.move() is :ask(_, _) {
    app.answer(:left)
    app.answer(:right)
  }

  app.restart()
  loop {
    var in_menu = copy app
    in_menu.open_menu()
    var hinted = copy app
    hinted.take_hint()
    expect broken_keys(app) == []
    expect broken_keys(hinted) == []
    expect broken_keys(in_menu) == []
    if app.game.tape == app.game.story.answers { break }
    app.replay()
  }
}

test "each key does its job at a remembered pair, whether that answer would be accepted or refused" {
  var app = App.new()
  app.play()

  // The Skeptic is told A>B and A>C. That A>C is refused after B>A and C>B, but not after A>B.
  for _ in 0..2 { app.answer(:left) }
  app.restart()
  for _ in 0..2 { app.answer(:right) }
  if each(false, true) {
    app.restart()
    app.answer(:left)
  }

  expect app.game.tape == app.game.story.answers and app.game.remembered_side() == :left
  expect broken_keys(app) == []
  app.take_hint()
  expect broken_keys(app) == []
}

test "each key does its job with nothing to lose, an answer, a best score or both, and after Q" {
  var app = App.new()
  app.play()
  if each(false, true) {
    for _ in 0..4 { app.answer(:left) }
    app.open_menu()
    app.move_selection(machines: 1)
    app.play()
  }

  if each(false, true) {
    app.answer(:left)
    app.rewind()
  }

  if each(false, true) { app.take_hint() }
  if each(false, true) {
    app.open_menu()
    app.move_selection(rows: each(0, 1))
  }

  expect broken_keys(app) == []
  app.ask_about_quitting()
  expect broken_keys(app) == []
}

// The help line lists the arrows by these symbols.
test "an arrow's symbol, typed as text, does nothing" {
  var player = player_after("A>B A>C")
  player.rewind()
  before = copy player.screen
  player.press(each("←", "→", "↑", "↓"))
  expect player.screen == before
}

test "an arrow or a box's letter answers, and other letters don't" {
  expect screen_after("").contains("Which is heavier, A or B?")
  expect screen_after(each(left, "a", "A")).contains("Which is heavier, A or C?")
  expect screen_after(each(right, "b")).contains("Which is heavier, B or C?")
  expect screen_after("c") == screen_after("")
}

test "Backspace rewinds on a terminal that sends it as Ctrl-H" {
  expect screen_after("bc{ctrl_h}") == screen_after("bc" + up)
}

test "replaying undoes a restart" {
  expect screen_after("bccr").contains("Score 0 ")
  expect screen_after("bccr" + down.repeat(4)) == screen_after("bcc")
}

test "a game can be played, restarted and left with Caps Lock on" {
  expect screen_after("BC").contains("Score 2 ")
  expect screen_after("BCR").contains("Score 0 ")
  expect screen_after("BCR" + down).contains("Score 1 ")
  expect screen_after("BCR" + down + "M").contains("Choose a machine")

  var app = App.new(), session = ui.Session.new((80, 23))
  session.send_keys(each("{enter}BCQY", "{enter}BCMQY"))
  _ = draw(edit session, edit app)
  expect session.has_quit()
}

test "Esc opens the menu on the level that's being played, where a game's keys do nothing" {
  var app = App.new(), session = ui.Session.new((80, 23))
  session.send_keys(down + "{enter}a")
  session.send_event(:key(:escape, :plain))
  session.send_keys("abcr{backspace}")
  expect draw(edit session, edit app).text().contains("[-/8]")
  expect app.game.score() == 1
}
