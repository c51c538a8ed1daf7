// Reads the keys in place of term_ui, which paints the screen up to three times for each key that
// it's given. On a large screen, that's slower than a held key repeats. Here all the keys that have
// arrived wait in a queue, and the view takes them together.
import screen_io { ScreenIo }
import extra/tui { InputParser, Key }

// As in term_ui, a longer paste is read in parts.
const max_pending_bytes = 16 << 20

pub shared port Keyboard = KeyQueue { receive, take_keys }

pub type KeyQueue { parser: InputParser, last_arrival: MonotonicTime, keys: List<Key> = [] }

pub fn KeyQueue.new() -> KeyQueue {
  KeyQueue { parser: InputParser.new(max_pending_bytes), last_arrival: Clock.monotonic() }
}

// Takes in what one read gave, which may be nothing. Returns the code of a key for term_ui to
// handle, if there was one.
pub fn KeyQueue.receive(edit self, bytes: [u8], now: MonotonicTime) -> List<u8> {
  var for_term_ui = List<u8>()
  if @parser.next_timeout() is some(timeout) and now - @last_arrival >= timeout {
    @parser.flush()
    @sort_events(edit for_term_ui)
  }

  if not bytes.is_empty() {
    @last_arrival = now
    @parser.push(bytes)
    @sort_events(edit for_term_ui)
  }

  for_term_ui
}

fn KeyQueue.sort_events(edit self, edit for_term_ui: List<u8>) {
  while @parser.next() is some(event) {
    match event {
      :key(key, :plain) => @keys.push(key)
      :key(:char('l'), :ctrl) => for_term_ui = copy @parser.last_bytes()
      :key(:char('c' | 'z'), :ctrl) => {
        for_term_ui = copy @parser.last_bytes()

        // What was typed behind it was meant for the shell.
        @parser = InputParser.new(max_pending_bytes)
      }
      else => {}
    }
  }
}

pub fn KeyQueue.take_keys(edit self) -> List<Key> { replace(edit @keys, []) }

// Passes each call on to the real screen, but sends what's typed to `Keyboard`.
pub data QueuedInput {}

pub QueuedInput is ScreenIo {
  forward size, palette, is_full_screen, hold, release, draw, write, wait_for_resize, suspend

  // Any bytes, even none, make term_ui run the view.
  fn read(self, max_bytes: Size) -> ScreenIo.read {
    outcome = ScreenIo.read(max_bytes)
    now = Clock.monotonic()
    match outcome {
      :bytes(typed) => :bytes(Keyboard.receive(typed, now))
      :timed_out | :canceled => {
        for_term_ui = Keyboard.receive([], now)
        if for_term_ui.is_empty() { outcome } else { :bytes(for_term_ui) }
      }
      :closed | :malformed => outcome
    }
  }
}
