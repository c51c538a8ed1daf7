// Plays the built program, PROGRAM, on a terminal of its own: holds a key down against the real
// clock, falls, retries, goes back to a mark and quits.
import exec
import io
import net
import settings
import tasks
import extra/tui

// Plays the program's output on `screen`, which is a terminal emulator, until that shows `text`.
// The held keys are typed again at each piece of output.
fn wait_for(terminal: net.Conn, edit screen: tui.Pane, text: Str, held: Str = "") {
  while not screen.frame(0).text().contains(text) {
    if not held.is_empty() { terminal.add(held.bytes) }
    output = tasks.limit_waits(10s, () => terminal.next()) catch _ { none }
    _ = screen.push(output else panic("it didn't show {text}, but {screen.frame(0).text()}"))
  }
}

// The game gets a home folder of its own, so that it doesn't open a real logbook.
fn main() { io.with_temp_folder(home => play(home)) }

fn play(home: Path) {
  program = settings.program("PROGRAM") else panic("PROGRAM isn't set")
  options = exec.Start {
    input: :terminal,
    output: :terminal,
    settings: [exec.any_env("HOME", home.display())],
    rows: 24,
    columns: 80,
    input_permit: exec.any_input(),
  }

  :started(child) = exec.start(program, options) else panic("it didn't start")
  terminal = Exec.stream(child, :input) else panic("it has no terminal")
  var screen = tui.Pane.new(80, 24, 0)
  wait_for(terminal, edit screen, "TIGHTROPE IN THE WIND")
  terminal.add(" ".bytes)

  // A meter is 30 ticks, and the first of them may come at once.
  started = Clock.monotonic()
  wait_for(terminal, edit screen, " 1/20 m", held: "wwww")
  took = Clock.monotonic() - started
  if took < 29 * 40ms { panic("with a key held, a meter took only {took}") }

  wait_for(terminal, edit screen, "YOU FELL")
  terminal.add("r".bytes)
  wait_for(terminal, edit screen, " 0/20 m")
  wait_for(terminal, edit screen, " 1/20 m", held: "w")
  wait_for(terminal, edit screen, "YOU FELL")
  terminal.add("g".bytes)
  wait_for(terminal, edit screen, "BACK AT")
  wait_for(terminal, edit screen, "PRACTICE")
  terminal.add("q".bytes)

  // Read to the end, since it can't end while the terminal's buffer is full.
  while tasks.limit_waits(10s, () => terminal.next()) is not none {}
  if not exec.wait_for_end(child) is :exited(0) { panic("it didn't end cleanly") }
}
