// Reads the keys in place of term_ui, which paints the screen up to three times for each key that
// it's given. On a large screen, that's slower than a held key repeats. Here all the keys that have
// arrived wait in a queue, and the view takes them together.
import screen_io { ScreenIo }
import extra/tui { InputParser, Key }

// As in term_ui, a longer paste is read in parts.
const max_pending_bytes = 16 << 20

// A slow link can split an arrow's code, and this is how long each piece may lag the last. The
// parser waits only 50 ms, and would read the rest as letters.
const longest_gap = 500ms

// A read that a timer cuts off sooner than this may have missed bytes that were waiting.
const shortest_look = 5ms

pub shared port Keyboard = KeyQueue { receive, take_keys }

pub type KeyQueue {
  parser: InputParser,
  last_arrival: MonotonicTime,
  // The last bytes to arrive, if the parser has given up waiting for more of their code.
  cut_short: List<u8> = [],
  keys: List<Key> = [],
}

pub fn KeyQueue.new() -> KeyQueue {
  KeyQueue { parser: InputParser.new(max_pending_bytes), last_arrival: Clock.monotonic() }
}

// Takes in what one read gave, which may be nothing. Returns the code of a key for term_ui to
// handle, if there was one.
pub fn KeyQueue.receive(edit self, bytes: [u8], now: MonotonicTime) -> List<u8> {
  var for_term_ui = List<u8>()
  if @parser.next_timeout() is some(timeout) and now - @last_arrival >= timeout {
    @parser.flush()
    @cut_short = @sort_events(edit for_term_ui)
  }

  // Only an empty read shows that the rest is late. Bytes may have waited for a busy game.
  if bytes.is_empty() {
    if now - @last_arrival > longest_gap { @cut_short.clear() }
    return for_term_ui
  }

  if is_arrow_in_pieces(@cut_short, bytes[0]) { @parser.push(@cut_short) }
  @cut_short.clear()
  @last_arrival = now
  @parser.push(bytes)
  _ = @sort_events(edit for_term_ui)
  for_term_ui
}

// A 1 leads to an arrow with Shift or Ctrl, whose last byte mustn't count as a letter either.
fn is_arrow_in_pieces(start: [u8], next: u8) -> Bool {
  match start {
    ['\x1b'] => next is '[' | 'O'
    ['\x1b', '[' | 'O'] => next is 'A'..='D' | '1'
    else => false
  }
}

// Deals with each event that the parser has ready, and returns the code of the last.
fn KeyQueue.sort_events(edit self, edit for_term_ui: List<u8>) -> List<u8> {
  var code = List<u8>()
  while @parser.next() is some(event) {
    code = copy @parser.last_bytes()
    match event {
      :key(key, :plain) => @keys.push(key)
      :key(:char('l'), :ctrl) => for_term_ui = copy code
      :key(:char('c' | 'z'), :ctrl) => {
        for_term_ui = copy code

        // What was typed behind it was meant for the shell.
        @parser = InputParser.new(max_pending_bytes)
      }
      else => {}
    }
  }

  code
}

pub fn KeyQueue.take_keys(edit self) -> List<Key> { replace(edit @keys, []) }

// Passes each call on to the real screen, but sends what's typed to `Keyboard`.
pub data QueuedInput {}

pub QueuedInput is ScreenIo {
  forward size, palette, is_full_screen, hold, release, draw, write, wait_for_resize, suspend

  // Any bytes, even none, make term_ui run the view.
  fn read(self, max_bytes: Size) -> ScreenIo.read {
    started = Clock.monotonic()
    outcome = ScreenIo.read(max_bytes)
    now = Clock.monotonic()
    match outcome {
      :bytes(typed) => :bytes(Keyboard.receive(typed, now))
      :timed_out | :canceled if now - started >= shortest_look => {
        for_term_ui = Keyboard.receive([], now)
        if for_term_ui.is_empty() { outcome } else { :bytes(for_term_ui) }
      }
      :timed_out | :canceled | :closed | :malformed => outcome
    }
  }
}
