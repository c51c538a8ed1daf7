// These tests run the real main on a fake terminal. Time is simulated, so waiting takes no time.
import sockets { FakeSignals }
import system { FakeEnv, FakeLog, FakeStdin, FakeStdout }
import tasks
import unix { FakeTerminal }

with Env = FakeEnv.new(),
  Log = FakeLog.new(),
  Signals = FakeSignals.new(),
  Stdin = FakeStdin { input: [], stays_open: true },
  Stdout, Console = FakeStdout.new(),
  Terminal = FakeTerminal.new()

test "q quits, and the terminal is put back" {
  // If the q were lost, the program would rightly keep running.
  run_as_written()
  Stdin.after(2s, "q")
  expect main() == 0 and Terminal.mode is :normal
  expect Stdout.out.contains("LEAN")
}

test "Ctrl-C isn't a success" {
  run_as_written()
  Stdin.after(1s, "\x03")
  expect main() == 130
}

test "the terminal is put back after SIGTERM" {
  run_as_written()  // If the signal were lost, the program would rightly keep running.
  Signals.after(1s, :term)
  _ = main()
  expect Terminal.mode is :normal and Signals.exit_signal == :term
}

test "it says so if there's no terminal" {
  Terminal.attached = false
  expect main() == 1 and Log.lines.any(line => line.contains("can't use the terminal"))
}

test "it paints the scenery only where there are colors enough" {
  run_as_written()
  (name, value, is_painted) = each(("COLORTERM", "truecolor", true), ("NO_COLOR", "1", false))
  Env.vars["TERM"] = "xterm"
  Env.vars[name] = value
  Stdin.after(100ms, "q")
  expect main() == 0 and Stdout.out.contains("48;2;") == is_painted
}

test "a seed that isn't a number is refused" {
  Env.arguments = ["--seed", "gale"]
  expect main() == 2
}

// A terminal that takes no output for a while.
type FreezingTerminal { from: MonotonicTime, until: MonotonicTime }

FreezingTerminal is Stdout {
  forward write, flush

  fn write_unbuffered(self, data: [u8], more_ms: Int) -> Stdout.write_unbuffered {
    now = Clock.monotonic()
    if @from <= now < @until { _ = tasks.sleep(@until - now) }
    Stdout.write_unbuffered(data, more_ms)
  }
}

fn play_through_freeze(start: Duration, length: Duration) {
  from = Clock.monotonic() + start
  with Stdout = FreezingTerminal { from, until: from + length } { expect main() == 0 }
}

test "the walker doesn't fall while the terminal is frozen" {
  run_as_written()
  Env.arguments = ["--seed", "7"]
  Stdin.after(100ms, "w")
  Stdin.after(8700ms, "q")
  play_through_freeze(600ms, 8s)
  expect Stdout.out.contains("LEAN") and not Stdout.out.contains("YOU FELL")
}
