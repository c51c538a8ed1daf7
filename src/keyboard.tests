// Something that a player does at the keyboard.
type Stroke = arrow(Arrow, has_o: Bool, gaps: [Gap; 2]) | letter(Letter) | escape
type Letter = Int where 0 <= it < 52

// The time before the next byte of a code, in milliseconds.
type Gap = Int where 0 <= it <= 500

table Arrow | code: Str | key: Key {
  up        | "A"       | :up
  down      | "B"       | :down
  right     | "C"       | :right
  left      | "D"       | :left
}

// Feeds a queue as the game does, with an empty read at each beat of its timer.
type Line { queue: KeyQueue, now: MonotonicTime, beat: Int }

fn Line.new(beat: Int = 40) -> Line { Line { queue: KeyQueue.new(), now: Clock.monotonic(), beat } }

// Returns the keys that count as these bytes arrive, apart from Esc, which does nothing.
fn Line.send(edit self, after_ms: Int, bytes: Str) -> List<Key> {
  for ms in @beat..=after_ms by @beat { _ = @queue.receive([], @now + Duration.from_ms(ms)) }
  @now += Duration.from_ms(after_ms)
  _ = @queue.receive(bytes, @now)
  @queue.take_keys().filter(key => key is not :escape)
}

test "however arrows are split, each key counts once, as itself, as its last byte arrives" (
  strokes: List<(Gap, Stroke)>,
  beat: u8,
) {
  var line = Line.new(1 + Int(beat)), is_after_escape = false
  for (gap, stroke) in strokes {
    // Within 50 ms of Esc, a key is Alt and that key. Within half a second, O begins an arrow.
    wait = gap + if not is_after_escape { 0 } else if stroke == :letter(14) { 800 } else { 50 }
    is_after_escape = stroke is :escape
    match stroke {
      :arrow(arrow, has_o, gaps) => {
        expect line.send(wait, "\x1b") == []
        expect line.send(gaps[0], if has_o { "O" } else { "[" }) == []
        expect line.send(gaps[1], arrow.code) == [arrow.key]
      }
      :letter(index) => {
        letter = Char(u8(if index < 26 { 'A' + index } else { 'a' + index - 26 }))
        expect line.send(wait, "{letter}") == [:char(letter)]
      }
      :escape => expect line.send(wait, "\x1b") == []
    }
  }
}

test "after half a second, the start of a code no longer claims a letter" {
  var line = Line.new(each(40, 80))
  expect line.send(0, each("\x1b", "\x1b[", "\x1bO")) == [] and line.send(600, "D") == [:char('D')]
}

test "Alt with a letter, Shift with an arrow, and a paste do nothing, even in two pieces" {
  (first, gap, rest) = each(
    ("\x1b", 10, "d"),
    ("\x1b", 100, "[1;2D"),
    ("\x1b[", 100, "1;2D"),
    ("\x1b[1;2", 100, "D"),
    ("\x1b", 100, "[200~dd\x1b[201~"),
    ("\x1b[200~dd\x1b", 100, "[201~"),
  )
  var line = Line.new()
  expect line.send(0, first) == [] and line.send(gap, rest) == []
  expect line.send(0, "a") == [:char('a')]
}

test "a held arrow counts each time, even if every read ends partway through a code" {
  var line = Line.new()
  expect line.send(0, "\x1b[D\x1b") == [:left] and line.send(100, "[D\x1b[") == [:left]
  expect line.send(100, "D\x1b[D") == [:left, :left]
}

test "Ctrl-C and Ctrl-Z go to term_ui, and the keys behind them go nowhere" {
  control = each("\x03", "\x1a")
  var queue = KeyQueue.new()
  expect queue.receive("a\x0c{control}q\x0c", Clock.monotonic()) == control.bytes
  expect queue.take_keys() == [:char('a')]
}
