import ./main as program { FreezingTerminal }
import ./players { crossing_of, is_on_rope, waiting_on_rope }
import ./replay { rows_shown }
import ./walker { degree }

with program

fn play_through_freeze(start: Duration, length: Duration) {
  from = Clock.monotonic() + start
  with Stdout = FreezingTerminal { from, until: from + length } { expect program.main() == 0 }
}

test "the walker doesn't fall while the terminal is frozen" {
  run_as_written()
  Env.arguments = ["--seed", "7"]
  Stdin.after(100ms, " w")
  Stdin.after(8700ms, "q")
  play_through_freeze(600ms, 8s)
  expect Stdout.out.contains("LEAN") and not Stdout.out.contains("YOU FELL")
}

// What the lean gauge should read at each tick of a walk with no taps, from the start to the fall.
fn true_readings(seed: u64) -> List<Text> {
  var game = waiting_on_rope(1, seed: seed), readings: List<Text> = ["0.0°"]
  game.press(:move(:walk))
  while is_on_rope(game) {
    game.tick()
    tenths = crossing_of(game).walker.lean.abs() * 10 / degree
    readings.push("{tenths / 10}.{tenths % 10}°")
  }

  readings
}

test "however the terminal freezes, it's sent every lean on the way to a fall" (
  seed: u64,
  start: u8,
  length: u8,
  is_key_held: Bool,
) {
  set_time_limit(120s)
  run_as_written()
  Env.arguments = ["--seed", "{seed}"]
  Env.vars["NO_COLOR"] = "1"
  var expected = true_readings(seed)
  frozen_ms = 10 * Int(length)
  quit_ms = 40 * expected.size + frozen_ms + 500
  Stdin.after(100ms, " w")
  if is_key_held {
    for ms in 200..quit_ms by 90 { Stdin.after(Duration.from_ms(ms), "w") }
  }

  Stdin.after(Duration.from_ms(quit_ms), "q")
  play_through_freeze(15ms * Int(start), Duration.from_ms(frozen_ms))

  var shown =
    rows_shown(Stdout.out, 21).map(row => "{row.words().last() else panic("the gauge is missing")}")
  shown.dedup()
  expected.dedup()
  expect shown == expected
}
