// Ctrl-Z, and coming back from it.
import ./game { Game }
import ./main as program
import ./players { attempt_of, crossing_of, waiting_on_rope, walk_to_the_end }
import ./replay { frames_of_rope }

with program

// Types Ctrl-Z and any keys behind it, and brings the game back 0.3 s later, as `fg` does.
fn suspend_after(time: Duration, behind: Str = "") {
  Stdin.after(time, "\x1a{behind}")
  Signals.after(time + 300ms, :cont)
}

test "after Ctrl-Z at a lean of about 10 degrees, the crossing is paused there until P" {
  run_as_written()
  Env.arguments = ["--seed", "7"]
  Env.vars["NO_COLOR"] = "1"
  (start, beat) = each((" ", 40ms), ("t", 80ms))
  Stdin.after(20ms, start)
  Stdin.after(60ms, "wd")
  suspend_after(60ms + beat * 69)
  Stdin.after(9s, "p")
  Stdin.after(9s + beat * 2, "q")
  expect program.main() == 0

  screens = frames_of_rope(Stdout.out).map(frame => frame.text())
  paused = screens.find_where(screen => screen.contains("PAUSED")) else panic("it never paused")
  (before, after) = (screens[paused - 1].lines(), screens[paused].lines())
  expect before[21].contains(" 10.") and after[21] == before[21] and after[0] == before[0]
  expect after[0].contains("FALLS 0") and not screens.any(screen => screen.contains("YOU FELL"))
  expect screens.last() is some(last)
    and not last.contains("PAUSED")
    and not last.contains(after[21])
}

type Scene = board | rope | fall | platform
type Tap = Int where 0 <= it < 10

const tap_keys = "adwsprgbt "

// Starts from the scene and taps a key every 90 ms. Then it calls `end` with the time of the next
// key, and returns the game as it is when it has been quit.
fn after_taps(scene: Scene, taps: [Tap], end: fn(Duration)) -> Game {
  var game = if scene is :board { Game.new(7) } else { waiting_on_rope(1, seed: 7) }
  if scene is :fall | :platform { walk_to_the_end(edit game, is_steady: scene is :platform) }
  for index, tap in taps { Stdin.after(90ms * index + 5ms, tap_keys[tap..tap + 1]) }
  end(90ms * taps.size + 5ms)
  expect program.play_and_report(edit game, "book") == 0
  game
}

test "whatever the game is doing at Ctrl-Z, it stays just there, whatever was typed behind it" (
  scene: Scene,
  taps: List<Tap>,
  typed_ahead: Tap?,
) {
  set_time_limit(120s)
  run_as_written()
  Env.vars["NO_COLOR"] = "1"
  behind = if typed_ahead is some(tap) { tap_keys[tap..tap + 1] } else { "" }
  left = after_taps(scene, taps.first_items(6), time => Stdin.after(time, "q"))
  back = after_taps(scene, taps.first_items(6), time => {
    suspend_after(time, behind)
    Stdin.after(time + 1s, "q")
  })

  expect back.falls == left.falls
  match left.stage {
    :board(selected) => expect back.stage is :board(still) and still == selected
    :rope(attempt) => {
      (was, now) = (attempt.crossing, crossing_of(back))
      expect now.walker == was.walker and now.ticks == was.ticks and now.rope == was.rope
      expect attempt_of(back).speed == attempt.speed and not attempt_of(back).is_running()
    }
  }
}
