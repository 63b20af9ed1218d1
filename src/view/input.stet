// Reads the keys that a terminal may send in more than one form.
import extra/term_ui as ui
import extra/tui { Key }

// The help line has no room for the arrows' names, so each is listed as if it were its symbol's
// key.
pub fn is_arrow_pressed(key: Key, symbol: Char, help: Str) -> Bool {
  _ = ui.is_pressed(:char(symbol), help: help)
  ui.is_pressed(key)
}

// Either case counts, since Caps Lock may be on. The help lists only the small letter.
pub fn is_letter_pressed(letter: Char, help: Str = "") -> Bool {
  ui.is_pressed(:char(letter.lower_ascii()), help: help)
    or ui.is_pressed(:char(letter.upper_ascii()))
}

// Esc with O or [ begins a key's code, so even with Alt turned off, those two arrive as Alt keys
// when no code follows. Neither O nor [ does anything here, which leaves just the Esc.
pub fn is_escape_pressed(help: Str = "") -> Bool {
  ui.is_pressed(:escape, help: help)
    or ui.is_pressed(:char('O'), mods: :alt)
    or ui.is_pressed(:char('['), mods: :alt)
}

// Some terminals send Backspace as Ctrl-H.
pub fn is_backspace_pressed() -> Bool {
  ui.is_pressed(:backspace) or ui.is_pressed(:char('h'), mods: :ctrl)
}
