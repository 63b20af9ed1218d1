// The window, and which screen is in it.
import extra/term_ui as ui
import ./app { App, keeps_best }
import ./view/game_screen
import ./view/look { alarm }
import ./view/menu
import ./view/quit

// The size that the screens are laid out for. A larger terminal gets margins.
const width = 80
const height = 23

// This runs again after every key, so it changes the state only inside a handler.
pub fn show(edit app: App) {
  // No key loses or lowers a best score.
  claim keeps_best(old app, app)

  ui.with_size((columns, rows) => {
    margins = (max(columns - width, 0) / 2, max(rows - height, 0) / 2)
    ui.column(height: :fill, padding: margins, () => {
      // This comes first, since a short window loses what's at the bottom.
      if columns < width or rows < height {
        ui.label("Enlarge the window to {width}×{height} to see it all.", style: alarm)
      }

      if app.is_confirming_quit {
        quit.show(edit app)
      } else {
        if app.selection is some(selection) {
          menu.show(edit app, selection)
        } else {
          game_screen.show(edit app)
        }

        quit.handle_key(edit app)
      }

      ui.key_help()
    })
  })
}
