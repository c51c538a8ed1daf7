// Plays the built program, PROGRAM, in true color at 480 by 135, and times a walk from its first
// step to its fall, with one tap of Up and with Up held down.
import exec
import io
import net
import tasks

const up = "\x1b[A"
const repeats_per_second = 66

// Reads the output until it has `text`. An emulator would be too slow to keep up at this size.
fn wait_for(terminal: net.Conn, text: Str) {
  var recent = List<u8>()
  tasks.limit_waits(30s, () => {
    while not recent.contains(text) {
      output = terminal.next() catch _ { none }
      recent = concat([recent.last_items(text.size), output else panic("it didn't show {text}")])
    }
  })
}

fn hold_up(terminal: net.Conn) {
  started = Clock.monotonic()
  var repeats = 1
  while tasks.sleep(started + 1s * repeats / repeats_per_second - Clock.monotonic()) is :woke {
    terminal.add(up.bytes) catch _ { return }
    repeats += 1
  }
}

fn time_walk(home: Path, is_held: Bool) -> Duration {
  program = Env.get("PROGRAM") else panic("PROGRAM isn't set")
  options = exec.Start {
    input: :terminal,
    output: :terminal,
    settings: [
      exec.any_env("HOME", home.display()),
      exec.any_env("TERM", "xterm"),
      exec.any_env("COLORTERM", "truecolor"),
    ],
    rows: 135,
    columns: 480,
    input_permit: exec.any_input(),
  }

  :started(child) = exec.start("{program} --seed 7", options) else panic("it didn't start")
  terminal = Exec.stream(child, :input) else panic("it has no terminal")
  wait_for(terminal, "TIGHTROPE IN THE WIND")
  terminal.add(" ".bytes)
  wait_for(terminal, "48;2;")
  wait_for(terminal, "P pause")

  started = Clock.monotonic()
  terminal.add(up.bytes)
  if is_held {
    tasks.cancel_when(() => wait_for(terminal, "YOU FELL"), () => hold_up(terminal))
  } else {
    wait_for(terminal, "YOU FELL")
  }

  took = Clock.monotonic() - started
  _ = take child
  took
}

fn main() {
  io.with_temp_folder(home => {
    (tapped, held) = (time_walk(home, is_held: false), time_walk(home, is_held: true))
    Console.print("the walk took {tapped} with one tap, and {held} with Up held")
    if held > tapped * 11 / 10 or held < 4100ms { panic("a held key changed the speed") }
  })
}
