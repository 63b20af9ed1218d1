// Types into the built program, PROGRAM, on a terminal of its own, and checks what it draws.
import exec
import net
import settings
import tasks
import extra/tui
import ../src/testing/codes { down, enter, escape, left, right, up }

// Plays the program's output on `screen`, which is a terminal emulator, until that shows `text`.
fn wait_for(terminal: net.Conn, edit screen: tui.Pane, text: Str) {
  while not screen.frame(0).text().contains(text) {
    output = tasks.limit_waits(10s, () => terminal.next()) catch _ { none }
    _ = screen.push(output else panic("it didn't show {text}, but {screen.frame(0).text()}"))
  }
}

// Types one key, and expects its answer within a quarter of a second.
fn expect_prompt_answer(terminal: net.Conn, edit screen: tui.Pane, key: Str, text: Str) {
  start = Clock.monotonic()
  terminal.add(key.bytes)
  wait_for(terminal, edit screen, text)
  taken = Clock.monotonic() - start
  if taken > 250ms { panic("it took {taken} to show {text}") }
}

// The arrows for sides that are written as in "LRR".
fn arrows(sides: Str) -> Text { sides.replace("L", left).replace("R", right) }

fn main() {
  program = settings.program("PROGRAM") else panic("PROGRAM isn't set")
  options = exec.Start {
    input: :terminal,
    output: :terminal,
    rows: 23,
    columns: 80,
    input_permit: exec.any_input(),
  }

  :started(child) = exec.start(program, options) else panic("it didn't start")
  terminal = Exec.stream(child, :input) else panic("it has no terminal")
  var screen = tui.Pane.new(80, 23, 0)
  wait_for(terminal, edit screen, "Choose a machine")

  // The longest game there is: the Skeptic with nine boxes, with a refusal and a rewind on the way.
  terminal.add("{left}{enter}bca".bytes)
  wait_for(terminal, edit screen, "C  >  B  >  A")
  terminal.add(up.bytes)
  wait_for(terminal, edit screen, "Score 1 of a possible 36")
  terminal.add(right.repeat(35).bytes)
  wait_for(terminal, edit screen, "It needed 36 questions.")
  wait_for(terminal, edit screen, "I  98 kg")

  // A>B drops that game from the tape. ↓ then brings back its other 35 answers from memory.
  terminal.add("ra{down.repeat(34)}".bytes)
  wait_for(terminal, edit screen, "Score 35 of a possible 36")
  expect_prompt_answer(terminal, edit screen, down, "It needed 36 questions.")

  // The longest refusal there is, with Caps Lock on: the Prosecutor with nine boxes.
  terminal.add("M{down}{down}{enter}ABCDEFGHI".bytes)
  wait_for(terminal, edit screen, "A  >  B  >  C  >  D  >  E  >  F  >  G  >  H  >  I")
  wait_for(terminal, edit screen, "#1    #2    #3    #4    #5    #6    #7    #8")
  terminal.add("R".bytes)
  wait_for(terminal, edit screen, "Score 0 of a possible 16")
  expect_prompt_answer(terminal, edit screen, "?", "A can reach 16.   Choosing B can reach 15.")

  // These two would take longest without the book. Esc and ↑ arrive together.
  terminal.add("{escape}{up}{enter}a".bytes)
  wait_for(terminal, edit screen, "Score 1 of a possible 21")
  expect_prompt_answer(terminal, edit screen, "?", "B can reach 20.   Choosing C can reach 21.")
  terminal.add("m{down.repeat(4)}{enter}a".bytes)
  wait_for(terminal, edit screen, "Score 1 of a possible 36")
  expect_prompt_answer(terminal, edit screen, "?", "A can reach 36.   Choosing C can reach 29.")

  // The slowest hint and ending are the Auditor's, just past the book.
  terminal.add("m{down}{enter}{arrows("RLRRRRLL")}".bytes)
  wait_for(terminal, edit screen, "Score 8 of a possible 36")
  expect_prompt_answer(terminal, edit screen, "?", "can reach 36.")
  terminal.add(arrows("LLRRRRRRRRRRRLLRRLRLRRRLRRL").bytes)
  wait_for(terminal, edit screen, "Score 35 of a possible 36")
  expect_prompt_answer(terminal, edit screen, left, "It needed 36 questions, with help.")
  terminal.add("Q".bytes)
  wait_for(terminal, edit screen, "Quit? Your game and best scores will be lost.")
  terminal.add("Y".bytes)

  // Read to the end, since it can't end while the terminal's buffer is full.
  while tasks.limit_waits(10s, () => terminal.next()) is not none {}
  if not exec.wait_for_end(child) is :exited(0) { panic("it didn't end cleanly") }
}
