// The Q key, and the question whether to quit.
import extra/term_ui as ui
import ../app { App }
import ./input { is_escape_pressed, is_letter_pressed }
import ./look { strong }

pub fn handle_key(edit app: App) {
  // Q alone never loses a best score or a remembered answer.
  claim if not (old app).best.is_empty() or not (old app).game.memory.is_empty() {
    ui.quit never called
  }

  claim identical(app.game, (old app).game) and identical(app.best, (old app).best)

  if is_letter_pressed('q', help: "quit") {
    if app.has_something_to_lose() { app.ask_about_quitting() } else { ui.quit() }
  }
}

// The question has the screen to itself, so nothing suggests a key that doesn't work here.
pub fn show(edit app: App) {
  claim identical(app.game, (old app).game) and identical(app.best, (old app).best)

  ui.spacer()
  ui.text("Quit? Your game and best scores will be lost.", style: strong, align: :center)
  ui.text("Y quits. N or Esc goes back.", align: :center)
  ui.spacer()
  if is_letter_pressed('y', help: "quit") { ui.quit() }
  if is_letter_pressed('n', help: "go back") or is_escape_pressed(help: "go back") {
    app.cancel_quitting()
  }
}
