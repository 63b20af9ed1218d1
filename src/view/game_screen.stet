// The game's screen: where each of its parts goes, and what each key does there.
import extra/term_ui as ui
import extra/tui { Key }
import ../app { App, keeps_best }
import ../move { Move, Side }
import ./header
import ./implied
import ./input { is_arrow_pressed, is_backspace_pressed, is_escape_pressed, is_letter_pressed }
import ./look { name }
import ./plan
import ./scales
import ./stage
import ./tape

pub fn show(edit app: App) {
  claim keeps_best(old app, app)

  move = app.game.move()
  header.show(app.game, app.best.get(app.game.level))
  stage.show(app.game, move, app.message)
  ui.row(height: :fill, () => {
    match move {
      :ask(_, progress) => plan.show(app.game.level.machine, move, progress)
      :announce(_) => scales.show(app.game.story, move)
    }

    implied.show(app.game, move)
  })

  tape.show(app.game, app.message)
  handle_keys(edit app, move)
}

// The help line lists the keys in this order.
fn handle_keys(edit app: App, move: Move) {
  claim keeps_best(old app, app)

  handle_answer_keys(edit app, move)
  if app.game.score() > 0 {
    if is_arrow_pressed(:up, '↑', help: "rewind") or is_backspace_pressed() { app.rewind() }
  }

  if app.game.score() > 0 or app.game.is_helped {
    restart = if app.game.is_helped { "new game" } else { "restart" }
    if is_letter_pressed('r', help: restart) { app.restart() }
  }

  if app.game.remembered_side() is not none and is_arrow_pressed(:down, '↓', help: "replay") {
    app.replay()
  }

  if app.game.last_slip() is not none and is_letter_pressed('s', help: "back to slip") {
    app.rewind_to_slip()
  }

  if move is :ask(_, _) and ui.is_pressed(:char('?'), help: "hint") { app.take_hint() }
  if is_letter_pressed('m', help: "menu") or is_escape_pressed() { app.open_menu() }
}

// A box can be chosen by its side or by its letter.
fn handle_answer_keys(edit app: App, move: Move) {
  claim keeps_best(old app, app)

  :ask(question, _) = move else return
  for side in Side.all {
    letter = name(question.answer(side).heavier)
    (key, arrow): (Key, Char) = if side is :left { (:left, '←') } else { (:right, '→') }
    if is_arrow_pressed(key, arrow, help: "{letter}") or is_letter_pressed(letter) {
      app.answer(side)
    }
  }
}
