// These tests run the real main on a fake terminal. Time is simulated, so waiting takes no time.
import sockets { FakeSignals }
import system { FakeEnv, FakeLog, FakeStdin, FakeStdout }
import unix { FakeTerminal }
import extra/tui
import ./testing/codes { ctrl_c, down, enter, escape, left, right, up }

with Env = FakeEnv.new(),
  Log = FakeLog.new(),
  Signals = FakeSignals.new(),
  Stdin = FakeStdin { input: [], stays_open: true },
  Stdout, Console = FakeStdout.new(),
  Terminal = FakeTerminal.new()

test "q quits, and the terminal is put back" {
  // If the q were lost, the program would rightly keep running.
  run_as_written()
  Stdin.after(1s, enter)
  Stdin.after(2s, "q")
  expect main() == 0 and Terminal.mode is :normal
  expect Stdout.out.contains("Which is heavier")
}

test "q quits the first menu at once" {
  run_as_written()
  Stdin.after(1s, "q")
  expect main() == 0
}

test "with something to lose, q asks, and y is a success but Ctrl-C isn't" {
  run_as_written()
  (keys, status) = each(("y", 0), (ctrl_c, 130))
  Stdin.after(1s, each("{enter}bcaq", "{enter}aaaam{down}{enter}mq"))
  Stdin.after(2s, keys)
  expect main() == status and Terminal.mode is :normal and Stdout.out.contains("Quit?")
}

test "Ctrl-C never asks, even right after Esc, and isn't a success" {
  run_as_written()
  before = each("", "{enter}aaaa", "{enter}aaaam") + each("", escape)
  Stdin.after(1s, before + ctrl_c)
  expect main() == 130 and not Stdout.out.contains("Quit?")
}

test "the terminal is put back after SIGTERM" {
  run_as_written()  // If the signal were lost, the program would rightly keep running.
  Signals.after(1s, :term)
  _ = main()
  expect Terminal.mode is :normal and Signals.exit_signal == :term
}

test "it says so if there's no terminal" {
  Terminal.attached = false
  expect main() == 1 and Log.lines.any(line => line.contains("can't use the terminal"))
}

// The last screen of a fresh program at 80 by 23. These writes arrive 80 ms apart, which is long
// enough for an Esc to be read alone, and then Ctrl-C ends it.
fn last_screen(writes: [Str]) -> Text {
  run_as_written()
  Terminal.rows = 23
  Stdout.out.clear()
  for at, keys in writes { Stdin.after(1s + 80ms * at, keys) }
  Stdin.after(1m, ctrl_c)
  expect main() == 130

  // What's drawn would be lost if this terminal left its alternate screen.
  var screen = tui.Pane.new(80, 23, 0)
  _ = screen.push(Stdout.out.replace("\x1b[?1049l", ""))
  screen.frame(0).text()
}

test "README.md's first game goes as it says" {
  expect last_screen([enter]).contains("Which is heavier, A or B?")
  expect last_screen([enter, "bca"]).contains("C  >  B  >  A")
  ending = last_screen([enter, "bca", right.repeat(8)])
  expect ending.contains("E is the heaviest.") and ending.contains("It needed 10 questions. ★")
}

test "Esc and ↑ in one write open the menu and move in it" {
  menu = last_screen(["{enter}a", escape + up])
  expect menu.contains("The Detective   the middle one        [-/7]")
  expect menu.contains("Enter drops your game against the Skeptic with 5 boxes.")
  expect last_screen(["{enter}a", escape + up, down, enter]).contains("Score 1 of")
}

// Each character of ASCII, one from outside it, and each form of the arrows and the keypad's Enter.
fn all_codes() -> List<Text> {
  List.filled_by(128, code => "{Char(u8(code))}")
    + ["é", up, down, right, left, codes.application_enter]
    + [
      codes.application_up,
      codes.application_down,
      codes.application_right,
      codes.application_left,
    ]
}

test "Esc and any key do the same together as apart, in the game, the menu and the question" {
  set_time_limit(120s)
  (before, key) = (each("{enter}a", "{enter}am", "{enter}aq"), each(all_codes()))

  // Ctrl-C ends the program before the next screen is drawn, so it has a test of its own, above.
  if key == ctrl_c { return }
  expect last_screen([before, escape + key]) == last_screen([before, escape, key])
}

test "the codes of other keys, and a terminal's replies, aren't taken for Esc and letters" {
  code = each(
    "\x1b[1;3A",
    "\x1b[1;5D",
    "\x1b[3~",
    "\x1b[F",
    "\x1bOQ",
    "\x1b[[A",
    "\x1b]11;rgb:aaaa/bbbb/cccc\x1b\\",
  )

  before = each("{enter}a", "{enter}aq")
  expect last_screen([before, code]) == last_screen([before])
}

test "an arrow whose first byte is 80 ms early opens the menu, and Enter undoes that" {
  rest = each("[A", "OA", "[B", "[C", "[D")
  expect last_screen(["{enter}aaaa", escape, rest]).contains("enter resume")
  resumed = last_screen(["{enter}aaaa", escape, rest, enter])
  expect resumed.contains("#2 cost 1, #3 cost 2, #4 cost 3")
    and resumed == last_screen(["{enter}aaaa"])
}

test "at the question whether to quit, a delayed ↑ goes back and chooses A, and ↑ undoes that" {
  answered = last_screen(["{enter}aq", escape, "[A"])
  expect answered.contains("#2 A>C") and answered.contains("Score 2 of")
  expect last_screen(["{enter}aq", escape, "[A", up]) == last_screen(["{enter}aa", up])
}

test "an arrow whose last byte is 80 ms late opens the menu, and Enter undoes that" {
  expect last_screen(["{enter}a", escape + "[", "A"]).contains("enter resume")
  expect last_screen(["{enter}a", escape + "[", "A", enter]) == last_screen(["{enter}a"])
}

test "no key works in a paste, not even Ctrl-C, until its closing code comes" {
  expect last_screen(["{enter}a\x1b[200~", up, "qy", ctrl_c, "\x1b[201~", "c"])
    == last_screen(["{enter}ac"])
}
