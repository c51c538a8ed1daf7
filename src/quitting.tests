// Each way of leaving the game, and what becomes of the terminal and of a best that isn't saved.
import io
import unix { SignalKind }
import ./expert { walk_upright_to }
import ./game { Game }
import ./logbook_file
import ./main as program
import ./players { logbook_with, waiting_on_rope }

with program

test "q quits, and the terminal is put back" {
  // If the q were lost, the program would rightly keep running.
  run_as_written()
  Stdin.after(1s, " ")
  Stdin.after(2s, "q")
  expect program.main() == 0 and Terminal.mode is :normal
  expect Stdout.out.contains("LEAN")
}

test "Ctrl-C isn't a success" {
  run_as_written()
  Stdin.after(1s, "\x03")
  expect program.main() == 130
}

test "the terminal is put back after SIGTERM" {
  run_as_written()  // If the signal were lost, the program would rightly keep running.
  Signals.after(1s, :term)
  _ = program.main()
  expect Terminal.mode is :normal and Signals.exit_signal == :term
}

type WayOut = keys(Text) | signal(SignalKind) | end_of_input

// Each way to end a game, with the exit codes for when all is saved and when it isn't.
const ways_out: List<(WayOut, u8, u8)> = [
  (:keys("q"), 0, 1),
  (:keys("\x03"), 130, 130),
  (:signal(:term), 130, 130),
  (:signal(:hup), 130, 130),
  (:signal(:int), 130, 130),
  (:end_of_input, 130, 130),
]

// Plays on with these keys, and leaves. Returns the exit code.
fn play_and_leave(take game: Game, keys: Str, way: WayOut) -> u8 {
  Env.vars["NO_COLOR"] = "1"
  Stdin.after(200ms, keys)
  match way {
    :keys(last_keys) => Stdin.after(300ms, last_keys)
    :signal(signal) => Signals.after(300ms, signal)
    :end_of_input => Stdin.stays_open = false
  }

  code = program.play_and_report(edit game, "d/l.json")
  expect Terminal.mode is :normal
  expect Signals.exit_signal == if way is :signal(signal) { some(signal) } else { none }
  code
}

// It's a tick past the finish, so that the finish's own try at saving won't come again.
fn with_unsaved_best() -> Game {
  var game = waiting_on_rope(1, seed: 7)
  walk_upright_to(600, edit game)
  game.tick()
  game
}

type Shelf = empty | shared | missing | damaged | full

test "however and wherever the game is left, an unsaved best is saved or else reported" {
  set_time_limit(120s)
  run_as_written()
  (way, saved_code, unsaved_code) = ways_out[each(0..ways_out.size)]
  shelf = each(Shelf.all)
  if shelf is not :missing { io.make_folders("d") }
  if shelf is :shared { _ = logbook_file.save("d/l.json", logbook_with([480, 650])) }
  if shelf is :damaged { io.save("d/l.json", "oops") }
  if shelf is :full { Fs.free_bytes = 0 }
  files = copy Fs.files

  // The player leaves from the platform, the board or the next rope.
  code = play_and_leave(with_unsaved_best(), each("x", "b", " "), way)
  if shelf is :empty | :shared {
    bests = if shelf is :shared { logbook_with([560, 650]) } else { logbook_with([560]) }
    expect logbook_file.load("d/l.json") == bests and Log.lines.is_empty() and code == saved_code
  } else {
    expect Log.lines is [line] and line.contains("weren't saved") and line.contains("d/l.json")
    expect Fs.files == files and code == unsaved_code
  }
}

test "with nothing unsaved, leaving writes nothing and says nothing" {
  run_as_written()
  (way, saved_code, _) = ways_out[each(0..ways_out.size)]
  io.make_folders("d")
  changes = Fs.changes_tried

  // Its logbook has a best, which is no longer in the file.
  expect play_and_leave(waiting_on_rope(2), each("b", "w"), way) == saved_code
  expect Fs.changes_tried == changes and Log.lines.is_empty()
}

// A terminal that's frozen for good would never return from a write, so by then it's too late.
type StuckTerminal { from: MonotonicTime }

StuckTerminal is Stdout {
  forward write_unbuffered, flush

  fn write(self, data: [u8]) {
    if Clock.monotonic() >= @from { expect Fs.files.has("d/l.json") }
    Stdout.write(data)
  }
}

test "after a signal, the last save doesn't wait for the terminal, which is still put back" {
  run_as_written()
  io.make_folders("d")
  with Stdout = StuckTerminal { from: Clock.monotonic() + 300ms } {
    _ = play_and_leave(with_unsaved_best(), "x", :signal(:term))
  }

  expect Stdout.out.contains("\x1b[?2004l") and Stdout.out.contains("\x1b[?25h")
}
