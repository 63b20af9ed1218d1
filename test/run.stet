// Types into the built program, PROGRAM, on a terminal of its own, and checks what it draws.
import exec
import net
import settings
import tasks
import extra/tui

const up = "\x1b[A"
const down = "\x1b[B"
const left = "\x1b[D"
const right = "\x1b[C"

// Plays the program's output on `screen`, which is a terminal emulator, until that shows `text`.
fn wait_for(terminal: net.Conn, edit screen: tui.Pane, text: Str) {
  while not screen.frame(0).text().contains(text) {
    output = tasks.limit_waits(10s, () => terminal.next()) catch _ { none }
    _ = screen.push(output else panic("it didn't show {text}, but {screen.frame(0).text()}"))
  }
}

fn main() {
  program = settings.program("PROGRAM") else panic("PROGRAM isn't set")
  options = exec.Start {
    input: :terminal,
    output: :terminal,
    rows: 23,
    columns: 80,
    input_permit: exec.any_input(),
  }

  :started(child) = exec.start(program, options) else panic("it didn't start")
  terminal = Exec.stream(child, :input) else panic("it has no terminal")
  var screen = tui.Pane.new(80, 23, 0)
  wait_for(terminal, edit screen, "Choose a machine")

  // The longest game there is: the Skeptic with nine boxes, with a refusal and a rewind on the way.
  terminal.add("{left}\rbca".bytes)
  wait_for(terminal, edit screen, "C  >  B  >  A")
  terminal.add(up.bytes)
  wait_for(terminal, edit screen, "Score 1 of a possible 36")
  terminal.add(right.repeat(35).bytes)
  wait_for(terminal, edit screen, "It needed 36 questions.")
  wait_for(terminal, edit screen, "I  98 kg")

  // The longest refusal there is, with Caps Lock on: the Prosecutor with nine boxes.
  terminal.add("M{down}{down}\rABCDEFGHI".bytes)
  wait_for(terminal, edit screen, "A  >  B  >  C  >  D  >  E  >  F  >  G  >  H  >  I")
  wait_for(terminal, edit screen, "#1    #2    #3    #4    #5    #6    #7    #8")
  terminal.add("R".bytes)
  wait_for(terminal, edit screen, "Score 0 of a possible 16")
  terminal.add("Q".bytes)

  // Read to the end, since it can't end while the terminal's buffer is full.
  while tasks.limit_waits(10s, () => terminal.next()) is not none {}
  if not exec.wait_for_end(child) is :exited(0) { panic("it didn't end cleanly") }
}
