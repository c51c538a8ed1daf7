// One try at a rope as the player has it: a crossing, its speed, and what it's waiting for.
import random
import ./crossing { Crossing, Move }
import ./rope { Rope }
import ./walker

// Practice has the very same ticks as any crossing, and only waits longer between them.
pub table Speed | tick_time: Duration {
  full          | walker.tick_time
  practice      | walker.tick_time * 2
}

// Where a walker can be set down.
pub type Place = start | checkpoint

pub type State =
  // The walker has been set down, and waits for a key.
  | waiting(Place)
  // That key has come, but no tick has. A pause now goes back to waiting.
  | stepping_out(Place)
  | under_way
  | paused
  // These wait for the player to go on, go back or leave, and meanwhile count ticks for the
  // picture.
  | fallen(ticks_since: Size)
  | across(ticks_since: Size)

pub type Attempt {
  // The seed of this try's wind, from which a retry's is made.
  wind_seed: u64,
  pub readonly speed: Speed,
  pub readonly crossing: Crossing,
  pub readonly state: State = :waiting(:start),
}
  claim (@state is :fallen(_)) == (@crossing.outcome() == :fell)
  claim (@state is :across(_)) == (@crossing.outcome() == :across)
  // **Going back is always practice.**
  claim if @crossing.has_gone_back() { @speed is :practice }

// Each rope has its own draw from the sitting's seed, so its wind is the same however it's reached.
pub fn Attempt.first(rope: Rope, speed: Speed, sitting_seed: u64) -> Attempt {
  wind_seed = first_seed(sitting_seed, rope)
  Attempt { wind_seed, speed, crossing: Crossing.new(rope, wind_seed) }
}

pub fn Attempt.retry(self) -> Attempt {
  wind_seed = retry_seed(@wind_seed)
  Attempt { wind_seed, speed: @speed, crossing: Crossing.new(@crossing.rope, wind_seed) }
}

fn first_seed(sitting_seed: u64, rope: Rope) -> u64 {
  var rng = random.new(sitting_seed)
  for _ in 1..rope { _ = rng.next() }
  rng.next()
}

fn retry_seed(last_seed: u64) -> u64 {
  var rng = random.new(last_seed)
  rng.next()
}

pub fn Attempt.is_on_rope(self) -> Bool { @crossing.outcome() is none }

// Whether a tick would move the walker.
pub fn Attempt.is_running(self) -> Bool { @state is :stepping_out(_) | :under_way }

// How long the fall or the cheering has been going on.
pub fn Attempt.ticks_since_end(self) -> Size {
  if @state is :fallen(ticks) | :across(ticks) { ticks } else { 0 }
}

pub fn Attempt.pause(edit self) {
  match @state {
    :stepping_out(place) => @state = :waiting(place)
    :under_way => @state = :paused
    :waiting(_) | :paused | :fallen(_) | :across(_) => {}
  }
}

pub fn Attempt.resume(edit self) {
  match @state {
    :waiting(place) => @state = :stepping_out(place)
    :paused => @state = :under_way
    :stepping_out(_) | :under_way | :fallen(_) | :across(_) => {}
  }
}

pub fn Attempt.make_move(edit self, move: Move) {
  if not @is_on_rope() { return }
  @crossing.make_move(move)
  @resume()
}

// This is the same try, so a retry's wind is still made from the same seed.
pub fn Attempt.go_back(edit self) {
  if @state is not :fallen(_) { return }
  @crossing.go_back()
  @speed = :practice
  @state = :waiting(:checkpoint)
}

pub fn Attempt.tick(edit self) {
  match @state {
    :waiting(_) | :paused => {}
    :stepping_out(_) | :under_way => {
      @crossing.tick()
      @state = match @crossing.outcome() {
        none => :under_way
        some(:fell) => :fallen(0)
        some(:across) => :across(0)
      }
    }
    :fallen(ticks) => @state = :fallen(ticks + 1)
    :across(ticks) => @state = :across(ticks + 1)
  }
}

pub spec fn Attempt.is_same_try(self, other: Attempt) -> Bool { @wind_seed == other.wind_seed }

// Whether these differ in nothing but their speed.
pub spec fn Attempt.is_in_step_with(self, other: Attempt) -> Bool {
  identical(@crossing, other.crossing) and @state == other.state and @is_same_try(other)
}
