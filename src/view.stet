// What the screen shows, and what each key does.
import extra/term_ui as ui
import extra/tui { Key }
import ./app { App, keeps_best }
import ./game { Game }
import ./move { Move, Side }
import ./view/implied
import ./view/look { alarm, faint, name, prize, run, strong }
import ./view/menu
import ./view/plan
import ./view/scales
import ./view/stage
import ./view/tape

// The size that the screens are laid out for. A larger terminal gets margins.
const width = 80
const height = 23

// This runs again after every key, so it changes the state only inside a handler.
pub fn show(edit app: App) {
  // No key loses or lowers a best score.
  claim keeps_best(old app, app)

  ui.with_size((columns, rows) => {
    margins = (max(columns - width, 0) / 2, max(rows - height, 0) / 2)
    ui.column(height: :fill, padding: margins, () => {
      // This comes first, since a short window loses what's at the bottom.
      if columns < width or rows < height {
        ui.label("Enlarge the window to {width}×{height} to see it all.", style: alarm)
      }

      if app.is_confirming_quit {
        confirm_quit(edit app)
      } else {
        if app.selection is some(selection) {
          menu.show(edit app, selection)
        } else {
          show_game(edit app)
        }

        quit_key(edit app)
      }

      ui.key_help()
    })
  })
}

fn quit_key(edit app: App) {
  // Q alone never loses a best score or a remembered answer.
  claim if not (old app).best.is_empty() or not (old app).game.memory.is_empty() {
    ui.quit never called
  }

  claim identical(app.game, (old app).game) and identical(app.best, (old app).best)

  if is_letter_pressed('q', help: "quit") {
    if app.has_something_to_lose() { app.ask_about_quitting() } else { ui.quit() }
  }
}

// The question has the screen to itself, so nothing suggests a key that doesn't work here.
fn confirm_quit(edit app: App) {
  claim identical(app.game, (old app).game) and identical(app.best, (old app).best)

  ui.spacer()
  ui.text("Quit? Your game and best scores will be lost.", style: strong, align: :center)
  ui.text("Y quits. N or Esc goes back.", align: :center)
  ui.spacer()
  if is_letter_pressed('y', help: "quit") { ui.quit() }
  if is_letter_pressed('n', help: "go back") or is_escape_pressed(help: "go back") {
    app.cancel_quitting()
  }
}

fn show_game(edit app: App) {
  claim keeps_best(old app, app)

  move = app.game.move()
  header(app.game, app.best.get(app.game.level))
  stage.show(app.game, move, app.message)
  ui.row(height: :fill, () => {
    match move {
      :ask(_, progress) => plan.show(app.game.level.machine, move, progress)
      :announce(_) => scales.show(app.game.story, move)
    }

    implied.show(app.game, move)
  })

  tape.show(app.game, app.message)
  answer_keys(edit app, move)
  rewind_keys(edit app)
  if move is :ask(_, _) and ui.is_pressed(:char('?'), help: "hint") { app.take_hint() }
  if is_letter_pressed('m', help: "menu") or is_escape_pressed() { app.open_menu() }
}

fn header(game: Game, best: Int?) {
  machine = game.level.machine
  ui.row(() => {
    ui.styled_text(
      [run(machine.title, strong), run(" wants {machine.goal.title}")],
      wraps: false,
      width: :fill,
    )
    ui.styled_text(
      runs: [
        run(if game.is_helped { "Helped · " } else { "" }, strong),
        run("Score "),
        run("{game.score()}", prize),
        run(" of a possible {game.level.top_score()}", faint),
        run(if best is some(points) { ", best {points}" } else { "" }, faint),
      ],
      wraps: false,
    )
  })
}

// A box can be chosen by its side or by its letter.
fn answer_keys(edit app: App, move: Move) {
  claim keeps_best(old app, app)

  :ask(question, _) = move else return
  for side in Side.all {
    letter = name(question.answer(side).heavier)
    (key, arrow): (Key, Char) = if side is :left { (:left, '←') } else { (:right, '→') }
    if is_arrow_pressed(key, arrow, help: "{letter}") or is_letter_pressed(letter) {
      app.answer(side)
    }
  }
}

fn rewind_keys(edit app: App) {
  claim keeps_best(old app, app)

  if app.game.score() > 0 {
    if is_arrow_pressed(:up, '↑', help: "rewind") or is_backspace_pressed() { app.rewind() }
  }

  if app.game.score() > 0 or app.game.is_helped {
    restart = if app.game.is_helped { "new game" } else { "restart" }
    if is_letter_pressed('r', help: restart) { app.restart() }
  }

  if app.game.remembered_side() is not none and is_arrow_pressed(:down, '↓', help: "replay") {
    app.replay()
  }

  if app.game.last_slip() is not none and is_letter_pressed('s', help: "back to slip") {
    app.rewind_to_slip()
  }
}

// The help line has no room for the arrows' names, so each is listed as if it were its symbol's
// key.
fn is_arrow_pressed(key: Key, symbol: Char, help: Str) -> Bool {
  _ = ui.is_pressed(:char(symbol), help: help)
  ui.is_pressed(key)
}

// Either case counts, since Caps Lock may be on. The help lists only the small letter.
fn is_letter_pressed(letter: Char, help: Str = "") -> Bool {
  ui.is_pressed(:char(letter.lower_ascii()), help: help)
    or ui.is_pressed(:char(letter.upper_ascii()))
}

// Esc with O or [ begins a key's code, so even with Alt turned off, those two arrive as Alt keys
// when no code follows. Neither O nor [ does anything here, which leaves just the Esc.
fn is_escape_pressed(help: Str = "") -> Bool {
  ui.is_pressed(:escape, help: help)
    or ui.is_pressed(:char('O'), mods: :alt)
    or ui.is_pressed(:char('['), mods: :alt)
}

// Some terminals send Backspace as Ctrl-H.
fn is_backspace_pressed() -> Bool {
  ui.is_pressed(:backspace) or ui.is_pressed(:char('h'), mods: :ctrl)
}
