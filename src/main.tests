// These tests run the real main on a fake terminal. Time is simulated, so waiting takes no time.
import sockets { FakeSignals }
import system { FakeEnv, FakeLog, FakeStdin, FakeStdout }
import unix { FakeTerminal }

with Env = FakeEnv.new(),
  Log = FakeLog.new(),
  Signals = FakeSignals.new(),
  Stdin = FakeStdin { input: [], stays_open: true },
  Stdout, Console = FakeStdout.new(),
  Terminal = FakeTerminal.new()

test "q quits, and the terminal is put back" {
  // If the q were lost, the program would rightly keep running.
  run_as_written()
  Stdin.after(1s, "\r")
  Stdin.after(2s, "q")
  expect main() == 0 and Terminal.mode is :normal
  expect Stdout.out.contains("Which is heavier")
}

test "q quits the first menu at once" {
  run_as_written()
  Stdin.after(1s, "q")
  expect main() == 0
}

test "with something to lose, q asks, and y is a success but Ctrl-C isn't" {
  run_as_written()
  (keys, status) = each(("y", 0), ("\x03", 130))
  Stdin.after(1s, each("\rbcaq", "\raaaam\x1b[B\rmq"))
  Stdin.after(2s, keys)
  expect main() == status and Terminal.mode is :normal and Stdout.out.contains("Quit?")
}

test "Ctrl-C never asks, and isn't a success" {
  run_as_written()
  Stdin.after(1s, each("", "\raaaa", "\raaaam") + "\x03")
  expect main() == 130 and not Stdout.out.contains("Quit?")
}

test "the terminal is put back after SIGTERM" {
  run_as_written()  // If the signal were lost, the program would rightly keep running.
  Signals.after(1s, :term)
  _ = main()
  expect Terminal.mode is :normal and Signals.exit_signal == :term
}

test "it says so if there's no terminal" {
  Terminal.attached = false
  expect main() == 1 and Log.lines.any(line => line.contains("can't use the terminal"))
}
