// A whole sitting: one crossing after another, with retries and a score. Keys come in by `press`,
// and time only by `tick`.
import random { Rng }
import ./crossing { Crossing, Move }
import ./walker { degree }

pub type Command = move(Move) | pause | go_on

pub type Game {
  // This is drawn from once for each rope, so that falls don't change the winds of later ones.
  rope_seeds: Rng,
  // The seed of this try's wind, from which a retry's is made.
  wind_seed: u64,
  pub readonly crossing: Crossing,
  // The game starts paused, so that it waits for the player.
  pub readonly is_paused: Bool = true,
  // The points from every crossing that has been finished.
  pub readonly score: Int = 0,
  pub readonly falls: Size = 0,
  // How long the fall or the cheering has been going on.
  pub readonly ticks_since_end: Size = 0,
}

pub fn Game.new(seed: u64) -> Game {
  var rope_seeds = random.new(seed)
  wind_seed = rope_seeds.next()
  Game { rope_seeds, wind_seed, crossing: Crossing.new(1, wind_seed) }
}

pub fn Game.is_on_rope(self) -> Bool { @crossing.outcome() is none }

pub fn Game.pause(edit self) {
  claim identical(@crossing, old @crossing)

  if @is_on_rope() { @is_paused = true }
}

pub fn Game.press(edit self, command: Command) {
  // **Keys take no time.** On the rope, no key moves the walker, the pole, the wind or the clock.
  claim if (old self).is_on_rope() { @crossing.is_same_moment(old @crossing) }

  // **One key retries,** on the same rope and at no cost in points.
  claim if (old @crossing).outcome() == :fell and command is :go_on {
    @is_on_rope()
      and not @is_paused
      and @crossing.is_at_start()
      and @crossing.level == old @crossing.level
      and @score == old @score
  }

  // From the far platform, the same key leads to a longer rope.
  claim if (old @crossing).outcome() == :across and command is :go_on {
    @crossing.is_at_start()
      and @crossing.level == old @crossing.level + 1
      and @crossing.meters() > (old @crossing).meters()
  }

  match @crossing.outcome() {
    none => {
      if command is :move(move) { @crossing.make_move(move) }
      @is_paused = command is :pause and not @is_paused
    }
    some(outcome) => if command is :go_on {
      level = if outcome is :across { @crossing.level + 1 } else { @crossing.level }
      @wind_seed = if outcome is :across { @rope_seeds.next() } else { retry_seed(@wind_seed) }
      @crossing = Crossing.new(level, @wind_seed)
      @is_paused = false
      @ticks_since_end = 0
    }
  }
}

fn retry_seed(last_seed: u64) -> u64 {
  var rng = random.new(last_seed)
  rng.next()
}

pub fn Game.tick(edit self) {
  claim @crossing.ticks
    == old @crossing.ticks + if (old self).is_on_rope() and not old @is_paused { 1 } else { 0 }

  // Whatever keys came before it, a tick is one tick's worth of walking and leaning.
  claim @crossing.walker.walked <= old @crossing.walker.walked + 1
  claim (@crossing.walker.lean - old @crossing.walker.lean).abs() <= 6 * degree

  // So all that's proved of a crossing's tick holds of the game that's played.
  claim if @crossing.ticks == old @crossing.ticks {
    identical(@crossing, old @crossing)
  } else {
    @crossing.walker == (old @crossing.walker).after_tick((old @crossing.wind).push())
  }

  if @is_paused { return }
  if not @is_on_rope() {
    @ticks_since_end += 1
    return
  }

  @crossing.tick()
  match @crossing.outcome() {
    some(:across) => @score += @crossing.points().total()
    some(:fell) => @falls += 1
    none => {}
  }
}
