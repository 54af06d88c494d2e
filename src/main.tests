// These tests run the real main on a fake terminal. Time is simulated, so waiting takes no time.
import sockets { FakeSignals }
import system { FakeEnv, FakeLog, FakeStdin, FakeStdout }
import unix { FakeTerminal }

with Env = FakeEnv.new(),
  Log = FakeLog.new(),
  Signals = FakeSignals.new(),
  Stdin = FakeStdin { input: [], stays_open: true },
  Stdout, Console = FakeStdout.new(),
  Terminal = FakeTerminal.new()

test "q quits, and the terminal is put back" {
  // If the q were lost, the program would rightly keep running.
  run_as_written()
  Stdin.after(1s, "\r")
  Stdin.after(2s, "qy")
  expect main() == 0 and Terminal.mode is :normal
  expect Stdout.out.contains("KIOSK")
}

test "q quits at once from the guide that the game starts with" {
  run_as_written()
  Stdin.after(1s, "q")
  expect main() == 0
  expect Stdout.out.contains("UPSTAIRS") and not Stdout.out.contains("saved")
}

test "Ctrl-C isn't a success" {
  run_as_written()
  Stdin.after(1s, "\x03")
  expect main() == 130
}

test "the terminal is put back after SIGTERM" {
  run_as_written()  // If the signal were lost, the program would rightly keep running.
  Signals.after(1s, :term)
  _ = main()
  expect Terminal.mode is :normal and Signals.exit_signal == :term
}

test "with no terminal, the program says that it can't use one" {
  Terminal.attached = false
  expect main() == 1 and Log.lines.any(line => line.contains("can't use the terminal"))
}

// Plays a whole week at the fast clock, at which an evening takes under 90 seconds. The second
// Enter leaves the page about a new headline.
fn play_a_week() {
  for day in 0..6 { Stdin.after(1s + 90s * day, "\r\rf") }
  Stdin.after(8m, "q")
  expect main() == 0
}

test "--seed chooses the week" {
  set_time_limit(120s)
  run_as_written()
  Env.arguments = ["--seed", "-9876543210"]
  play_a_week()
  expect Stdout.out.contains("-9876543210.")
}

test "with no --seed, the week is chosen at random" {
  set_time_limit(120s)
  run_as_written()
  Random.below.answer_next(654321)
  play_a_week()
  expect Stdout.out.contains("654321.")
}

test "a seed that isn't a number is refused" {
  Env.arguments = ["--seed", "x"]
  expect main() == 2 and Stdout.out.is_empty()
  expect Log.lines.any(line => line.contains("--seed has to be an integer"))
}
