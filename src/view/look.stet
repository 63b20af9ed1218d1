// The names and colors that every part of the screen shares.
import extra/tui { Run, Style }
import ../move { Move }
import ../story { BoxId }

pub const plain = Style {}
pub const strong = Style { bold: true }
pub const faint = Style { dim: true }
pub const left = Style { color: :cyan, bold: true }
pub const right = Style { color: :magenta, bold: true }
pub const prize = Style { color: :yellow, bold: true }
pub const alarm = Style { color: :red, bold: true }

pub const slip = Style { color: :red }

// A slip has a mark as well as a color.
pub const slip_mark = "✗"

pub fn run(text: Str, style: Style = plain) -> Run { Run { text, style } }

pub fn name(box: BoxId) -> Char { Char('A' + u8(box)) }

// The style of a box that the machine is asking about, or has just named.
pub fn spotlight(move: Move, box: BoxId) -> Style? {
  match move {
    :ask(question, _) if box == question.left => left
    :ask(question, _) if box == question.right => right
    :announce(found) if box == found => prize
    else => none
  }
}
