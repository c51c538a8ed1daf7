// These tests run the real main on a fake terminal. Time is simulated, so waiting takes no time.
import sockets { FakeSignals }
import system { FakeDisk, FakeEnv, FakeLog, FakeStdin, FakeStdout }
import tasks
import unix { FakeTerminal, SignalKind }
import extra/tui { Frame }
import ./expert { walk_upright_to }
import ./players { logbook_with, waiting_on_rope, walk_to_the_end }
import ./replay { frames_of_rope, rows_shown }
import ./walker { degree }

fn env_with_home() -> FakeEnv {
  var env = FakeEnv.new()
  env.vars["HOME"] = "/ann"
  env
}

with Env = env_with_home(),
  Fs, Disk, FileInfo, FileControl = FakeDisk.new(),
  Log = FakeLog.new(),
  Signals = FakeSignals.new(),
  Stdin = FakeStdin { input: [], stays_open: true },
  Stdout, Console = FakeStdout.new(),
  Terminal = FakeTerminal.new()

test "q quits, and the terminal is put back" {
  // If the q were lost, the program would rightly keep running.
  run_as_written()
  Stdin.after(1s, " ")
  Stdin.after(2s, "q")
  expect main() == 0 and Terminal.mode is :normal
  expect Stdout.out.contains("LEAN")
}

test "Ctrl-C isn't a success" {
  run_as_written()
  Stdin.after(1s, "\x03")
  expect main() == 130
}

test "the terminal is put back after SIGTERM" {
  run_as_written()  // If the signal were lost, the program would rightly keep running.
  Signals.after(1s, :term)
  _ = main()
  expect Terminal.mode is :normal and Signals.exit_signal == :term
}

test "it says so if there's no terminal" {
  Terminal.attached = false
  expect main() == 1 and Log.lines.any(line => line.contains("can't use the terminal"))
}

test "it paints the scenery only where there are colors enough" {
  run_as_written()
  (name, value, is_painted) = each(("COLORTERM", "truecolor", true), ("NO_COLOR", "1", false))
  Env.vars["TERM"] = "xterm"
  Env.vars[name] = value
  Stdin.after(50ms, " ")
  Stdin.after(100ms, "q")
  expect main() == 0 and Stdout.out.contains("48;2;") == is_painted
}

test "a seed that isn't a number is refused" {
  Env.arguments = ["--seed", "gale"]
  expect main() == 2
}

// A terminal that takes no output for a while.
type FreezingTerminal { from: MonotonicTime, until: MonotonicTime }

FreezingTerminal is Stdout {
  forward write, flush

  fn write_unbuffered(self, data: [u8], more_ms: Int) -> Stdout.write_unbuffered {
    now = Clock.monotonic()
    if @from <= now < @until { _ = tasks.sleep(@until - now) }
    Stdout.write_unbuffered(data, more_ms)
  }
}

fn play_through_freeze(start: Duration, length: Duration) {
  from = Clock.monotonic() + start
  with Stdout = FreezingTerminal { from, until: from + length } { expect main() == 0 }
}

test "the walker doesn't fall while the terminal is frozen" {
  run_as_written()
  Env.arguments = ["--seed", "7"]
  Stdin.after(100ms, " w")
  Stdin.after(8700ms, "q")
  play_through_freeze(600ms, 8s)
  expect Stdout.out.contains("LEAN") and not Stdout.out.contains("YOU FELL")
}

// What the lean gauge should read at each tick of a walk with no taps, from the start to the fall.
fn true_readings(seed: u64) -> List<Text> {
  var game = waiting_on_rope(1, seed: seed), readings: List<Text> = ["0.0°"]
  game.press(:move(:walk))
  while game.is_on_rope() {
    game.tick()
    tenths = game.crossing.walker.lean.abs() * 10 / degree
    readings.push("{tenths / 10}.{tenths % 10}°")
  }

  readings
}

test "however the terminal freezes, it's sent every lean on the way to a fall" (
  seed: u64,
  start: u8,
  length: u8,
  is_key_held: Bool,
) {
  set_time_limit(120s)
  run_as_written()
  Env.arguments = ["--seed", "{seed}"]
  Env.vars["NO_COLOR"] = "1"
  var expected = true_readings(seed)
  frozen_ms = 10 * Int(length)
  quit_ms = 40 * expected.size + frozen_ms + 500
  Stdin.after(100ms, " w")
  if is_key_held {
    for ms in 200..quit_ms by 90 { Stdin.after(Duration.from_ms(ms), "w") }
  }

  Stdin.after(Duration.from_ms(quit_ms), "q")
  play_through_freeze(15ms * Int(start), Duration.from_ms(frozen_ms))

  var shown =
    rows_shown(Stdout.out, 21).map(row => "{row.words().last() else panic("the gauge is missing")}")
  shown.dedup()
  expected.dedup()
  expect shown == expected
}

test "--seed chooses the wind that's played" {
  run_as_written()
  seed = each(1..=8)
  Env.arguments = ["--seed", "{seed}"]
  Env.vars["NO_COLOR"] = "1"
  Stdin.after(100ms, " s")
  Stdin.after(4s, "q")
  expect main() == 0

  var wind = waiting_on_rope(1, seed: u64(seed)).crossing.wind
  while wind.gust is none { wind.tick() }
  expect rows_shown(Stdout.out, 1).last() is some(row)
    and row.contains(if wind.gust?.side == :left { "< GUST" } else { "> GUST" })
}

// The red, green and blue, from 0 to 5, of each of these rows' first cells. It's none for a gray.
fn colors_down_left_edge(frame: Frame, from: Size, until: Size) -> List<(Int, Int, Int)?> {
  frame.runs()[from..until].map(runs => {
    :numbered(number) = runs[0].style.background else panic("it isn't one of the 256 colors")
    cube = Int(number) - 16
    (red, green, blue) = (cube / 36, cube / 6 % 6, cube % 6)
    if 0 <= cube < 216 and not (red == green == blue) { some((red, green, blue)) } else { none }
  })
}

test "with 256 colors, the gorge has no gray, and goes from a warm rim down to deep blue" {
  run_as_written()
  Env.vars["TERM"] = "xterm-256color"
  Stdin.after(50ms, each(" ", "ssssssst"))
  Stdin.after(200ms, "q")
  expect main() == 0

  cliff = colors_down_left_edge(frames_of_rope(Stdout.out)[0], 7, 21)
  expect not cliff.has(none) and Set.of(cliff).size >= 5
  expect cliff[..4].any(color => color is some((red, _, blue)) and red > blue)
  expect cliff[10..].has(some((0, 0, 1)))
}

type WayOut = keys(Text) | signal(SignalKind) | end_of_input

// Each way to end a game, with the exit codes for when all is saved and when it isn't.
const ways_out: List<(WayOut, u8, u8)> = [
  (:keys("q"), 0, 1),
  (:keys("\x03"), 130, 130),
  (:signal(:term), 130, 130),
  (:signal(:hup), 130, 130),
  (:signal(:int), 130, 130),
  (:end_of_input, 130, 130),
]

// Plays on with these keys, and leaves. Returns the exit code.
fn play_and_leave(take game: Game, keys: Str, way: WayOut) -> u8 {
  Env.vars["NO_COLOR"] = "1"
  Stdin.after(200ms, keys)
  match way {
    :keys(last_keys) => Stdin.after(300ms, last_keys)
    :signal(signal) => Signals.after(300ms, signal)
    :end_of_input => Stdin.stays_open = false
  }

  code = play(edit game, "d/l.json")
  expect Terminal.mode is :normal
  expect Signals.exit_signal == if way is :signal(signal) { some(signal) } else { none }
  code
}

// It's a tick past the finish, so that the finish's own try at saving won't come again.
fn with_unsaved_best() -> Game {
  var game = waiting_on_rope(1, seed: 7)
  walk_upright_to(600, edit game)
  game.tick()
  game
}

type Shelf = empty | shared | missing | damaged | full

test "however and wherever the game is left, an unsaved best is saved or else reported" {
  set_time_limit(120s)
  run_as_written()
  (way, saved_code, unsaved_code) = ways_out[each(0..ways_out.size)]
  shelf = each(Shelf.all)
  if shelf is not :missing { io.make_folders("d") }
  if shelf is :shared { _ = logbook_file.save("d/l.json", logbook_with([480, 650])) }
  if shelf is :damaged { io.save("d/l.json", "oops") }
  if shelf is :full { Fs.free_bytes = 0 }
  files = copy Fs.files

  // The player leaves from the platform, the board or the next rope.
  code = play_and_leave(with_unsaved_best(), each("x", "b", " "), way)
  if shelf is :empty | :shared {
    bests = if shelf is :shared { logbook_with([560, 650]) } else { logbook_with([560]) }
    expect logbook_file.load("d/l.json") == bests and Log.lines.is_empty() and code == saved_code
  } else {
    expect Log.lines is [line] and line.contains("weren't saved") and line.contains("d/l.json")
    expect Fs.files == files and code == unsaved_code
  }
}

test "with nothing unsaved, leaving writes nothing and says nothing" {
  run_as_written()
  (way, saved_code, _) = ways_out[each(0..ways_out.size)]
  io.make_folders("d")
  changes = Fs.changes_tried

  // Its logbook has a best, which is no longer in the file.
  expect play_and_leave(waiting_on_rope(2), each("b", "w"), way) == saved_code
  expect Fs.changes_tried == changes and Log.lines.is_empty()
}

// A terminal that's frozen for good would never return from a write, so by then it's too late.
type StuckTerminal { from: MonotonicTime }

StuckTerminal is Stdout {
  forward write_unbuffered, flush

  fn write(self, data: [u8]) {
    if Clock.monotonic() >= @from { expect Fs.files.has("d/l.json") }
    Stdout.write(data)
  }
}

test "after a signal, the last save doesn't wait for the terminal, which is still put back" {
  run_as_written()
  io.make_folders("d")
  with Stdout = StuckTerminal { from: Clock.monotonic() + 300ms } {
    _ = play_and_leave(with_unsaved_best(), "x", :signal(:term))
  }

  expect Stdout.out.contains("\x1b[?2004l") and Stdout.out.contains("\x1b[?25h")
}

// Types Ctrl-Z and any keys behind it, and brings the game back 0.3 s later, as `fg` does.
fn suspend_after(time: Duration, behind: Str = "") {
  Stdin.after(time, "\x1a{behind}")
  Signals.after(time + 300ms, :cont)
}

test "after Ctrl-Z at a lean of about 10 degrees, the crossing is paused there until P" {
  run_as_written()
  Env.arguments = ["--seed", "7"]
  Env.vars["NO_COLOR"] = "1"
  (start, beat) = each((" ", 40ms), ("t", 80ms))
  Stdin.after(20ms, start)
  Stdin.after(60ms, "wd")
  suspend_after(60ms + beat * 69)
  Stdin.after(9s, "p")
  Stdin.after(9s + beat * 2, "q")
  expect main() == 0

  screens = frames_of_rope(Stdout.out).map(frame => frame.text())
  paused = screens.find_where(screen => screen.contains("PAUSED")) else panic("it never paused")
  (before, after) = (screens[paused - 1].lines(), screens[paused].lines())
  expect before[21].contains(" 10.") and after[21] == before[21] and after[0] == before[0]
  expect after[0].contains("FALLS 0") and not screens.any(screen => screen.contains("YOU FELL"))
  expect screens.last() is some(last)
    and not last.contains("PAUSED")
    and not last.contains(after[21])
}

type Scene = board | rope | fall | platform
type Tap = Int where 0 <= it < 10

const tap_keys = "adwsprgbt "

// Starts from the scene and taps a key every 90 ms. Then it calls `end` with the time of the next
// key, and returns the game as it is when it has been quit.
fn after_taps(scene: Scene, taps: [Tap], end: fn(Duration)) -> Game {
  var game = if scene is :board { Game.new(7) } else { waiting_on_rope(1, seed: 7) }
  if scene is :fall | :platform { walk_to_the_end(edit game, is_steady: scene is :platform) }
  for index, tap in taps { Stdin.after(90ms * index + 5ms, tap_keys[tap..tap + 1]) }
  end(90ms * taps.size + 5ms)
  expect play(edit game, "book") == 0
  game
}

test "whatever the game is doing at Ctrl-Z, it stays just there, whatever was typed behind it" (
  scene: Scene,
  taps: List<Tap>,
  typed_ahead: Tap?,
) {
  set_time_limit(120s)
  run_as_written()
  Env.vars["NO_COLOR"] = "1"
  behind = if typed_ahead is some(tap) { tap_keys[tap..tap + 1] } else { "" }
  left = after_taps(scene, taps.first_items(6), time => Stdin.after(time, "q"))
  back = after_taps(scene, taps.first_items(6), time => {
    suspend_after(time, behind)
    Stdin.after(time + 1s, "q")
  })

  expect back.crossing.walker == left.crossing.walker and back.crossing.ticks == left.crossing.ticks
  expect back.mode == left.mode and back.rope() == left.rope() and back.falls == left.falls
  expect back.is_paused == back.is_on_rope()
}

// Keys that leave a standing walker standing, each with the way that it slides the pole.
const harmless_keys: List<(Text, Int)> = [
  ("\x1b[D", -1),
  ("\x1bOC", 1),
  ("a", -1),
  ("D", 1),
  ("\x1b[B", 0),
  ("r", 0),
  ("x", 0),
  ("\x0c", 0),
]

// Painting takes no simulated time, so this counts the runs of the view, any of which may paint. If
// keys that piled up during one frame made the next one dearer, a held key could stall the game.
test "keys that arrive together cost no more painting than one does, and each of them counts" (
  bursts: List<List<u8>>,
) {
  set_time_limit(120s)
  run_as_written()
  Env.vars["NO_COLOR"] = "1"
  var game = waiting_on_rope(1), aim = 0
  Stdin.after(1ms, "s")
  for index, burst in bursts.first_items(4) {
    keys = burst.map(choice => harmless_keys[choice % harmless_keys.size])
    for (_, slide) in keys { aim = (aim + slide).clamp(-7, 7) }
    Stdin.after(30ms * index + 5ms, keys.map(((code, _)) => code).join(""))
  }

  Stdin.after(130ms, "q")
  expect play(edit game, "book") == 0
  expect game.crossing.walker.pole.aim == aim and game.crossing.ticks == 3

  // The first frame and the three ticks take two runs each, and each of the six reads up to three.
  expect 8 < Output.is_backed_up.calls.size <= 8 + 6 * 3
}

// Types the pieces with this gap between them, starting on the first rope, and returns the game.
fn after_pieces(pieces: [Str], gap: Duration) -> Game {
  Env.vars["NO_COLOR"] = "1"
  var game = waiting_on_rope(1)
  for index, piece in pieces { Stdin.after(10ms + gap * index, piece) }
  Stdin.after(11ms + gap * (pieces.size - 1), "q")
  expect play(edit game, "book") == 0
  game
}

test "Left slides the pole one notch left, even if its code comes in two pieces" {
  run_as_written()
  (first, rest, gap) =
    each(("\x1b", "[D", 60ms), ("\x1b", "[D", 100ms), ("\x1b[", "D", 300ms), ("\x1b", "OD", 100ms))
  expect after_pieces([first, rest], gap).crossing.walker.pole.aim == -1
}

test "in a pause, a Down that comes in two pieces stands, and doesn't leave for the board" {
  run_as_written()
  game = after_pieces(["w", "p", "\x1b", "[B"], 100ms)
  expect game.mode is :full_speed and not game.is_paused and not game.crossing.walker.is_walking
}

test "a typed D slides the pole right at once, even a second after the start of an arrow's code" {
  run_as_written()
  expect after_pieces([each("x", "\x1b", "\x1b[", "\x1bO"), "D"], 1s).crossing.walker.pole.aim == 1
}

test "an arrow in three pieces counts once, even if the terminal freezes among them" (
  is_left: Bool,
  gap: u8,
  frozen_from: u8,
  frozen_for: u8,
) {
  set_time_limit(120s)
  run_as_written()
  from = Clock.monotonic() + 5ms * Int(frozen_from)
  with Stdout = FreezingTerminal { from, until: from + 8ms * Int(frozen_for) } {
    game =
      after_pieces(["s", "\x1b", "[", if is_left { "D" } else { "C" }], 2ms * min(Int(gap), 250))
    expect game.crossing.walker.pole.aim == if is_left { -1 } else { 1 }
  }
}

// The terminal thaws just before a beat, so the first read is cut off before it sees the last
// piece.
test "an arrow counts even if its last piece waits over half a second for a frozen terminal" {
  run_as_written()
  from = Clock.monotonic() + 525ms
  with Stdout = FreezingTerminal { from, until: from + 728ms } {
    expect after_pieces(["s", "\x1b", "[", "C"], 370ms).crossing.walker.pole.aim == 1
  }
}
