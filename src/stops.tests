// Searches for the stops and starts that are worst for the steady walker. A whole crowd of walkers
// is out in one wind, and five times a second each splits into one who walks and one who stands.
// Only one is kept of those who are nearly alike, so this is a search and not a proof.
import ./rope { Rope }
import ./steady { Sight, SteadyPlayer }
import ./walker { Walker, degree, gait_steps, step_ticks, ticks_per_second }
import ./wind { Wind }

type Trial { walker: Walker, player: SteadyPlayer }

// Walkers with the same likeness are treated as one.
data Likeness { lean: Int, drift: Int, gait: Int, is_walking: Bool }

fn Likeness.of(walker: Walker) -> Likeness {
  Likeness {
    lean: walker.lean.floor_div(degree),
    drift: (walker.spin * ticks_per_second).floor_div(2 * degree),
    gait: walker.walked % (gait_steps * step_ticks),
    is_walking: walker.is_walking,
  }
}

// Of those who are alike, this keeps the one with the most tired arms.
fn split(crowd: [Trial], may_set_off: Bool) -> List<Trial> {
  var kept = Map<Likeness, Trial>()
  for trial in crowd {
    for walks in [false, true] {
      if walks and not trial.walker.is_walking and not may_set_off { continue }
      var walker = trial.walker
      if walks { walker.walk() } else { walker.stand_still() }
      likeness = Likeness.of(walker)
      if kept.get(likeness) is some(rival) and rival.walker.fatigue >= walker.fatigue { continue }
      kept[likeness] = Trial { walker, player: trial.player }
    }
  }

  kept.values()
}

// Returns the worst lean that it finds in half a minute. The walker may stop at any time, and set
// off at any time until it notices flags that show `waits_at` or more.
fn worst_lean(rope: Rope, seed: u64, waits_at: Int) -> Int {
  var wind = Wind.new(rope, seed), worst = 0
  var crowd: List<Trial> = [Trial { walker: Walker.new(), player: SteadyPlayer.new() }]
  for tick in 0..30 * ticks_per_second {
    (push, flags) = (wind.push(), wind.flags())
    is_waiting = flags is some(signal) and signal.strength >= waits_at and wind.age >= 7
    if tick % 5 == 0 { crowd = split(crowd, may_set_off: not is_waiting) }
    for edit trial in crowd {
      if trial.player.watch(Sight.of(trial.walker, flags)) is some(side) {
        trial.walker.slide_pole(side)
      }

      trial.walker.tick(push)
      worst = max(worst, trial.walker.lean.abs())
      if trial.walker.has_fallen() { return worst }
    }

    wind.tick()
  }

  worst
}

test "no stops and starts fell a steady walker who doesn't set off in a gust of 3" (seed: u64) {
  set_time_limit(120s)
  expect worst_lean(min(1 + Int(seed % 9), 8), seed, waits_at: 3) < 30 * degree
}

// The search is only worth anything if it can find a fall. README.md admits to this one. No
// gust reaches 4, so this walker never waits.
test "the search finds that setting off at the worst moments in gusts of 3 can cause a fall" {
  expect any seed in 0..9 { worst_lean(8, u64(seed), waits_at: 4) >= 30 * degree }
}
