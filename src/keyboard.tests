// Something that a player does at the keyboard.
type Stroke = arrow(Arrow, has_o: Bool, gaps: [Gap; 2]) | letter(Letter) | escape
type Letter = Int where 0 <= it < 52

// The time before the next byte of a code, in milliseconds.
type Gap = Int where 0 <= it <= 500

table Arrow | code: Str | key: Key {
  up        | "A"       | :up
  down      | "B"       | :down
  right     | "C"       | :right
  left      | "D"       | :left
}

// Feeds a queue as the game does, with an empty read at each beat of its timer.
type Line { queue: KeyQueue, now: MonotonicTime, beat: Int }

fn Line.new(beat: Int = 40) -> Line { Line { queue: KeyQueue.new(), now: Clock.monotonic(), beat } }

// Returns the keys that count as these bytes arrive, apart from Esc, which does nothing.
fn Line.send(edit self, after_ms: Int, bytes: Str) -> List<Key> {
  for ms in @beat..=after_ms by @beat { _ = @queue.receive([], @now + Duration.from_ms(ms)) }
  @now += Duration.from_ms(after_ms)
  _ = @queue.receive(bytes, @now)
  @queue.take_keys().filter(key => key is not :escape)
}

test "however arrows are split, each key counts once, as itself, as its last byte arrives" (
  strokes: List<(Gap, Stroke)>,
  beat: u8,
) {
  var line = Line.new(1 + Int(beat)), is_after_escape = false
  for (gap, stroke) in strokes {
    // Within 50 ms of Esc, a key is Alt and that key. Within half a second, O begins an arrow.
    wait = gap + if not is_after_escape { 0 } else if stroke == :letter(14) { 800 } else { 50 }
    is_after_escape = stroke is :escape
    match stroke {
      :arrow(arrow, has_o, gaps) => {
        expect line.send(wait, "\x1b") == []
        expect line.send(gaps[0], if has_o { "O" } else { "[" }) == []
        expect line.send(gaps[1], arrow.code) == [arrow.key]
      }
      :letter(index) => {
        letter = Char(u8(if index < 26 { 'A' + index } else { 'a' + index - 26 }))
        expect line.send(wait, "{letter}") == [:char(letter)]
      }
      :escape => expect line.send(wait, "\x1b") == []
    }
  }
}
