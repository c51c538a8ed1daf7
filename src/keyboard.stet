// Reads the keys in place of term_ui, which paints the screen up to three times for each key that
// it's given. On a large screen, that's slower than a held key repeats. Here all the keys that have
// arrived wait in a queue, and a pass takes them together.
import screen_io { ScreenIo }
import extra/tui { Event, InputParser, Key }

// As in term_ui, a longer paste is read in parts.
const max_pending_bytes = 16 << 20

// A slow link can split an arrow's code, and this is how long each piece may lag the last. The
// parser waits only 50 ms, and would read the rest as letters.
const longest_gap = 500ms

// A read that a timer cuts off sooner than this may have missed bytes that were waiting.
const shortest_look = 5ms

pub shared port Keyboard = KeyQueue { receive, take_keys, take_code_for_term_ui }

pub type KeyQueue {
  parser: InputParser,
  last_arrival: MonotonicTime,
  // The last bytes to arrive, if the parser has given up waiting for more of their code.
  cut_short: List<u8> = [],
  keys: List<Key> = [],
  // The code of the latest Ctrl-C, Ctrl-Z or Ctrl-L, which term_ui handles itself.
  code_for_term_ui: List<u8> = [],
}

pub fn KeyQueue.new() -> KeyQueue {
  KeyQueue { parser: InputParser.new(max_pending_bytes), last_arrival: Clock.monotonic() }
}

// Takes in what one read gave, which may be nothing.
pub fn KeyQueue.receive(edit self, bytes: [u8], now: MonotonicTime) {
  if @parser.next_timeout() is some(timeout) and now - @last_arrival >= timeout {
    @cut_code_short()
  }

  // Only an empty read shows that the rest is late. Bytes may have waited for a busy game.
  if bytes.is_empty() {
    if now - @last_arrival > longest_gap { @cut_short.clear() }
    return
  }

  if is_arrow_in_pieces(@cut_short, bytes[0]) { @parser.push(@cut_short) }
  @cut_short.clear()
  @last_arrival = now
  @parser.push(bytes)
  while @parser.next() is some(event) { @queue_event(event) }
}

// Has the parser make what it can of an unfinished code, and keeps the bytes in case the rest
// comes.
fn KeyQueue.cut_code_short(edit self) {
  @parser.flush()
  @cut_short.clear()
  while @parser.next() is some(event) {
    @cut_short = copy @parser.last_bytes()
    @queue_event(event)
  }
}

// A 1 leads to an arrow with Shift or Ctrl, whose last byte mustn't count as a letter either.
fn is_arrow_in_pieces(start: [u8], next: u8) -> Bool {
  match start {
    ['\x1b'] => next is '[' | 'O'
    ['\x1b', '[' | 'O'] => next is 'A'..='D' | '1'
    else => false
  }
}

// Keeps the event that the parser has just given for the game or for term_ui, or else drops it.
fn KeyQueue.queue_event(edit self, event: Event) {
  match event {
    :key(key, :plain) => @keys.push(key)
    :key(:char('l'), :ctrl) => @code_for_term_ui = copy @parser.last_bytes()
    :key(:char('c' | 'z'), :ctrl) => {
      @code_for_term_ui = copy @parser.last_bytes()

      // What was typed behind it was meant for the shell.
      @parser = InputParser.new(max_pending_bytes)
    }
    else => {}
  }
}

pub fn KeyQueue.take_keys(edit self) -> List<Key> { replace(edit @keys, []) }

pub fn KeyQueue.take_code_for_term_ui(edit self) -> List<u8> { replace(edit @code_for_term_ui, []) }

// Passes each call on to the real screen, but sends what's typed to `Keyboard`.
pub data QueuedInput {}

pub QueuedInput is ScreenIo {
  forward size, palette, is_full_screen, hold, release, draw, write, wait_for_resize, suspend

  // Any bytes, even none, make term_ui run a pass.
  fn read(self, max_bytes: Size) -> ScreenIo.read {
    started = Clock.monotonic()
    outcome = ScreenIo.read(max_bytes)
    now = Clock.monotonic()
    match outcome {
      :bytes(typed) => {
        Keyboard.receive(typed, now)
        :bytes(Keyboard.take_code_for_term_ui())
      }
      :timed_out | :canceled if now - started >= shortest_look => {
        Keyboard.receive([], now)
        code = Keyboard.take_code_for_term_ui()
        if code.is_empty() { outcome } else { :bytes(code) }
      }
      :timed_out | :canceled | :closed | :malformed => outcome
    }
  }
}
