// Draws the view with no terminal, and finds each part of the screen by name.
import extra/term_ui as ui
import extra/tui { Style }
import ../app { App }
import ../view
import ./codes { enter }

// Some cells of one row of the screen.
pub data Line { chars: List<Char>, styles: List<Style> }

pub fn Line.text(self) -> Text {
  var text = ""
  for char in @chars { text.push_char(char) }
  text
}

pub fn Line.part(self, from: Int, to: Int) -> Line {
  Line { chars: @chars[from..to], styles: @styles[from..to] }
}

// The style that this text begins in.
pub fn Line.style_of(self, wanted: Str) -> Style {
  text = @text()
  at = text.find_bytes(wanted) else panic("{wanted} isn't in {text}")
  @styles[text[..at].char_count()]
}

pub data Screen { lines: List<Line> = [] }

// No line ends in a space.
pub fn Screen.text(self) -> Text { @lines.map(line => "{line.text().trim_end()}").join("\n") }

// These are where the game's parts are at 80 by 23, from the top.
pub fn Screen.header(self) -> read Line { @lines[0] }

pub fn Screen.speech(self) -> read Line { @lines[1] }

pub fn Screen.box_names(self) -> read Line { @lines[3] }

pub fn Screen.box_arrows(self) -> read Line { @lines[4] }

// The three rows between the boxes and the panes.
pub fn Screen.message_lines(self) -> [Line] { @lines[5..8] }

pub fn Screen.message(self) -> List<Text> { @message_lines().map(line => "{line.text().trim()}") }

// At the end of a game, the weights and the slips are the message's first row and its last.
pub fn Screen.weights(self) -> read Line { @message_lines()[0] }

pub fn Screen.slips(self) -> read Line { @message_lines()[2] }

// The rows inside each pane.
pub fn Screen.left_pane(self) -> List<Line> { @lines[9..20].map(line => line.part(2, 40)) }

pub fn Screen.right_pane(self) -> List<Line> { @lines[9..20].map(line => line.part(44, 78)) }

pub fn Screen.tape(self) -> read Line { @lines[21] }

pub fn Screen.help(self) -> read Line { @lines[22] }

// In the menu, this is the row between the levels and the motto.
pub fn Screen.menu_warning(self) -> read Line { @lines[19] }

pub fn draw(edit session: ui.Session, edit app: App) -> Screen {
  frame = session.render((edit provider) => with ui.View = edit provider { view.show(edit app) })
  lines = frame.runs().map(runs => {
    var line = Line { chars: [], styles: [] }
    for run in runs {
      line.chars.extend(run.text.char_list())
      line.styles.grow_to(line.chars.size, run.style)
    }

    line.chars.grow_to(frame.columns, ' ')
    line.styles.grow_to(frame.columns, Style {})
    line
  })

  Screen { lines }
}

// The text on the screen after the first level is started and these keys are typed.
pub fn screen_after(keys: Str) -> Text {
  var app = App.new(), session = ui.Session.new((80, 23))
  session.send_keys(enter + keys)
  draw(edit session, edit app).text()
}
