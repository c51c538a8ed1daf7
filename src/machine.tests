// Runs whole games through the real main, as processes on a simulated machine.
import server/scenarios { HostProcess, start_command, wait }
import ./crossing { Move }
import ./expert { script_for }
import ./main as program
import ./players { crossing_of, waiting_on_rope }
import ./replay { last_frame }
import ./rope { Rope }

pub fn with_machine(files: [(Str, [u8])], scene: fn()) {
  scenarios.run(program.main, autostart: false, settings: ["HOME=/ann", "NO_COLOR=1"], files, scene)
}

// `started` is when its timer began, so that keys can be typed between the beats.
pub type Running { pub process: HostProcess, started: MonotonicTime }

pub fn Running.new(options: Str = "--logbook book") -> Running {
  started = Clock.monotonic()
  process = start_command("--seed 7 {options}", has_terminal: true)
  wait(100ms)
  Running { process, started }
}

// Whether the screen has these words, once its padding and the board's drawn ropes are left out.
pub fn Running.shows(self, words: Str) -> Bool {
  screen = last_frame(@process.terminal_output()).text()
  screen.words().filter(word => not word.contains("├")).join(" ").contains(words)
}

pub fn Running.press(self, keys: Str) {
  @process.type_text(keys)
  wait(100ms)
}

table key_for(move: Move) -> Str {
  :slide(:left)  => "a"
  :slide(:right) => "d"
  :walk          => "w"
  :stand         => "s"
}

// Takes the rope with Space, and plays it to the far platform.
pub fn Running.cross(self, rope: Rope, points: Int, start: Str = " ", beat: Duration = 40ms) {
  wait(Duration.from_ms(60 - (Clock.monotonic() - @started).ms() % 40))
  @process.type_text("{start}s")
  for moves in script_for(points, crossing_of(waiting_on_rope(rope, seed: 7))) {
    @process.type_text(moves.map(move => key_for(move)).join(""))
    wait(beat)
  }

  wait(200ms)  // The simulated disk takes 2 ms for each step of a save.
}

// What the game has written since it put the screen back.
pub fn Running.last_words(self) -> Text {
  output = @process.terminal_output()
  pieces = output.split_text("\x1b[?1049l").list()
  expect pieces.size == 2
  pieces[1].trim()
}
