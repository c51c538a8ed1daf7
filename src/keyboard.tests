import ./game { Game }
import ./main as program { FreezingTerminal }
import ./output { Output }
import ./players { attempt_of, crossing_of, waiting_on_rope }

with program

// Something that a player does at the keyboard.
type Stroke = arrow(Arrow, has_o: Bool, gaps: [Gap; 2]) | letter(Letter) | escape
type Letter = Int where 0 <= it < 52

// The time before the next byte of a code, in milliseconds.
type Gap = Int where 0 <= it <= 500

table Arrow | code: Str | key: Key {
  up        | "A"       | :up
  down      | "B"       | :down
  right     | "C"       | :right
  left      | "D"       | :left
}

// Feeds a queue as the game does, with an empty read at each beat of its timer.
type Line { queue: KeyQueue, now: MonotonicTime, beat: Int }

fn Line.new(beat: Int = 40) -> Line { Line { queue: KeyQueue.new(), now: Clock.monotonic(), beat } }

// Returns the keys that count as these bytes arrive, apart from Esc, which does nothing.
fn Line.send(edit self, after_ms: Int, bytes: Str) -> List<Key> {
  for ms in @beat..=after_ms by @beat { @queue.receive([], @now + Duration.from_ms(ms)) }
  @now += Duration.from_ms(after_ms)
  @queue.receive(bytes, @now)
  @queue.take_keys().filter(key => key is not :escape)
}

test "however arrows are split, each key counts once, as itself, as its last byte arrives" (
  strokes: List<(Gap, Stroke)>,
  beat: u8,
) {
  var line = Line.new(1 + Int(beat)), is_after_escape = false
  for (gap, stroke) in strokes {
    // Within 50 ms of Esc, a key is Alt and that key. Within half a second, O begins an arrow.
    wait = gap + if not is_after_escape { 0 } else if stroke == :letter(14) { 800 } else { 50 }
    is_after_escape = stroke is :escape
    match stroke {
      :arrow(arrow, has_o, gaps) => {
        expect line.send(wait, "\x1b") == []
        expect line.send(gaps[0], if has_o { "O" } else { "[" }) == []
        expect line.send(gaps[1], arrow.code) == [arrow.key]
      }
      :letter(index) => {
        letter = Char(u8(if index < 26 { 'A' + index } else { 'a' + index - 26 }))
        expect line.send(wait, "{letter}") == [:char(letter)]
      }
      :escape => expect line.send(wait, "\x1b") == []
    }
  }
}

test "after half a second, the start of a code no longer claims a letter" {
  var line = Line.new(each(40, 80))
  expect line.send(0, each("\x1b", "\x1b[", "\x1bO")) == [] and line.send(600, "D") == [:char('D')]
}

test "Alt with a letter, Shift with an arrow, and a paste do nothing, even in two pieces" {
  (first, gap, rest) = each(
    ("\x1b", 10, "d"),
    ("\x1b", 100, "[1;2D"),
    ("\x1b[", 100, "1;2D"),
    ("\x1b[1;2", 100, "D"),
    ("\x1b", 100, "[200~dd\x1b[201~"),
    ("\x1b[200~dd\x1b", 100, "[201~"),
  )
  var line = Line.new()
  expect line.send(0, first) == [] and line.send(gap, rest) == []
  expect line.send(0, "a") == [:char('a')]
}

test "a held arrow counts each time, even if every read ends partway through a code" {
  var line = Line.new()
  expect line.send(0, "\x1b[D\x1b") == [:left] and line.send(100, "[D\x1b[") == [:left]
  expect line.send(100, "D\x1b[D") == [:left, :left]
}

test "Ctrl-C and Ctrl-Z go to term_ui, and the keys behind them go nowhere" {
  control = each("\x03", "\x1a")
  var queue = KeyQueue.new()
  queue.receive("a\x0c{control}q\x0c", Clock.monotonic())
  expect queue.take_code_for_term_ui() == control.bytes and queue.take_keys() == [:char('a')]
}

// Keys that leave a standing walker standing, each with the way that it slides the pole.
const harmless_keys: List<(Text, Int)> = [
  ("\x1b[D", -1),
  ("\x1bOC", 1),
  ("a", -1),
  ("D", 1),
  ("\x1b[B", 0),
  ("r", 0),
  ("x", 0),
  ("\x0c", 0),
]

// Painting takes no simulated time, so this counts the passes, any of which may paint. If
// keys that piled up during one frame made the next one dearer, a held key could stall the game.
test "keys that arrive together cost no more painting than one does, and each of them counts" (
  bursts: List<List<u8>>,
) {
  set_time_limit(120s)
  run_as_written()
  Env.vars["NO_COLOR"] = "1"
  var game = waiting_on_rope(1), aim = 0
  Stdin.after(1ms, "s")
  for index, burst in bursts.first_items(4) {
    keys = burst.map(choice => harmless_keys[choice % harmless_keys.size])
    for (_, slide) in keys { aim = (aim + slide).clamp(-7, 7) }
    Stdin.after(30ms * index + 5ms, keys.map(((code, _)) => code).join(""))
  }

  Stdin.after(130ms, "q")
  expect program.play_and_report(edit game, "book") == 0
  expect crossing_of(game).walker.pole.aim == aim and crossing_of(game).ticks == 3

  // The first frame and the three ticks take two passes each, and each of the six reads up to
  // three.
  expect 8 < Output.is_backed_up.calls.size <= 8 + 6 * 3
}

// Types the pieces with this gap between them, starting on the first rope, and returns the game.
fn after_pieces(pieces: [Str], gap: Duration) -> Game {
  Env.vars["NO_COLOR"] = "1"
  var game = waiting_on_rope(1)
  for index, piece in pieces { Stdin.after(10ms + gap * index, piece) }
  Stdin.after(11ms + gap * (pieces.size - 1), "q")
  expect program.play_and_report(edit game, "book") == 0
  game
}

fn aim_after_pieces(pieces: [Str], gap: Duration) -> Int {
  crossing_of(after_pieces(pieces, gap)).walker.pole.aim
}

test "Left slides the pole one notch left, even if its code comes in two pieces" {
  run_as_written()
  (first, rest, gap) =
    each(("\x1b", "[D", 60ms), ("\x1b", "[D", 100ms), ("\x1b[", "D", 300ms), ("\x1b", "OD", 100ms))
  expect aim_after_pieces([first, rest], gap) == -1
}

test "in a pause, a Down that comes in two pieces stands, and doesn't leave for the board" {
  run_as_written()
  game = after_pieces(["w", "p", "\x1b", "[B"], 100ms)
  expect attempt_of(game).speed is :full
    and attempt_of(game).is_running()
    and not crossing_of(game).walker.is_walking
}

test "a typed D slides the pole right at once, even a second after the start of an arrow's code" {
  run_as_written()
  expect aim_after_pieces([each("x", "\x1b", "\x1b[", "\x1bO"), "D"], 1s) == 1
}

test "an arrow in three pieces counts once, even if the terminal freezes among them" (
  is_left: Bool,
  gap: u8,
  frozen_from: u8,
  frozen_for: u8,
) {
  set_time_limit(120s)
  run_as_written()
  from = Clock.monotonic() + 5ms * Int(frozen_from)
  with Stdout = FreezingTerminal { from, until: from + 8ms * Int(frozen_for) } {
    aim = aim_after_pieces(
      ["s", "\x1b", "[", if is_left { "D" } else { "C" }],
      2ms * min(Int(gap), 250),
    )
    expect aim == if is_left { -1 } else { 1 }
  }
}

// The terminal thaws just before a beat, so the first read is cut off before it sees the last
// piece.
test "an arrow counts even if its last piece waits over half a second for a frozen terminal" {
  run_as_written()
  from = Clock.monotonic() + 525ms
  with Stdout = FreezingTerminal { from, until: from + 728ms } {
    expect aim_after_pieces(["s", "\x1b", "[", "C"], 370ms) == 1
  }
}
