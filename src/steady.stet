// The steady walker: a stand-in for a practiced player, with a person's limits, who rehearses each
// gust before the game may use it.
import ./gust { Gust, Signal }
import ./walker {
  Force, Side, Walker, degree, gait_steps, max_fatigue, max_notches, notch, step_ticks,
  ticks_per_second,
}

// It sees everything 0.28 s late, and taps at most five times a second.
const reaction_ticks = 7
const tap_ticks = 5

// It starts to lean the pole into a gust when it sees that one is this near.
const lead_ticks = 20

// A rehearsal starts with up to `start_lean`, may never pass `safe_lean`, and has to end within
// `settled_lean`. Staying well short of a fall leaves a real player room for mistakes.
const start_lean = 3 * degree
const settled_lean = 6 * degree
const safe_lean = 20 * degree

// What a player can tell from the screen. `drift` is the change in the lean over a second.
pub data Sight { lean: Int, drift: Int, flags: Signal? }

pub fn Sight.of(walker: Walker, flags: Signal?) -> Sight {
  Sight { lean: walker.lean, drift: walker.spin * ticks_per_second, flags }
}

fn Sight.expected_wind(self) -> Int {
  signal = @flags else return 0
  is_due = match signal.phase {
    :coming(ticks_left) => ticks_left <= lead_ticks
    :blowing => true
    :easing => false
  }

  if is_due { signal.side.sign * signal.strength } else { 0 }
}

// Where the pole should be: against the wind, the lean and the drift. A firmer hand than this
// does worse, because late taps make it swing wider and wider.
fn Sight.best_aim(self) -> Int {
  pull = @lean * 3 / 2 + @drift
  notches = (pull + notch / 2).floor_div(notch)
  (-notches - @expected_wind()).clamp(-max_notches, max_notches)
}

pub type SteadyPlayer { unnoticed: Deque<Sight>, aim: Int = 0, ticks_to_next_tap: Size = 0 }

pub fn SteadyPlayer.new() -> SteadyPlayer { SteadyPlayer { unnoticed: Deque() } }

// Call this once in each tick. It returns the way to slide the pole, if it's time to tap.
pub fn SteadyPlayer.watch(edit self, sight: Sight) -> Side? {
  @unnoticed.push_back(sight)
  if @unnoticed.size <= reaction_ticks { return none }

  noticed = @unnoticed.pop_front() else panic("a sight was just added")
  if @ticks_to_next_tap > 0 { @ticks_to_next_tap -= 1 }
  wanted = noticed.best_aim()
  if @ticks_to_next_tap > 0 or wanted == @aim { return none }

  side: Side = if wanted < @aim { :left } else { :right }
  @aim += side.sign
  @ticks_to_next_tap = tap_ticks
  side
}

// A walker of its own, out of sight, with the steady player at the keys.
pub type Understudy { pub readonly walker: Walker, player: SteadyPlayer }

pub fn Understudy.new(walker: Walker, is_walking: Bool) -> Understudy {
  var understudy = Understudy { walker, player: SteadyPlayer.new() }
  if is_walking { understudy.walker.walk() }
  understudy
}

pub fn Understudy.tick(edit self, push: Force, flags: Signal?) {
  claim before Walker.tick(_, wind) { wind == push }
  claim Walker.tick.calls.size == if (old @walker).has_fallen() { 0 } else { 1 }
  claim @walker.is_walking == old @walker.is_walking

  if @walker.has_fallen() { return }
  if @player.watch(Sight.of(@walker, flags)) is some(side) { @walker.slide_pole(side) }
  @walker.tick(push)
}

// Rehearses a gust and its lull from here, with the game's own physics.
pub fn Understudy.could_ride_out(self, gust: Gust) -> Bool {
  // A rehearsal that passes has been through every tick of the gust, at its full strength.
  claim before Understudy.tick(_, push, flags) {
    push == gust.push(Understudy.tick.calls.size)
      and flags == gust.signal(Understudy.tick.calls.size)
  }

  claim if result {
    Understudy.tick.calls.size == 50 + gust.blow_ticks + gust.lull_ticks
  }

  // It goes on only while the walker is within 20 degrees.
  claim before Understudy.tick(so_far, _, _) {
    Understudy.tick.calls.size == 0 or so_far.walker.lean.abs() <= 20 * degree
  }

  var trial = copy self
  for age in 0..gust.ticks() {
    trial.tick(gust.push(age), gust.signal(age))
    if trial.walker.lean.abs() > safe_lean { return false }
  }

  // A walker who's swinging through upright hasn't settled.
  end = Sight.of(trial.walker, none)
  end.lean.abs() <= settled_lean and (end.lean + end.drift).abs() <= settled_lean
}

// A player may meet a gust leaning either way, and standing or at any step of the gait. So each of
// those is rehearsed, and with worn-out arms.
pub fn is_survivable(gust: Gust) -> Bool {
  claim before Understudy.could_ride_out(start, rehearsed) {
    done = Understudy.could_ride_out.calls.size
    rehearsed == gust
      and start.walker.fatigue == max_fatigue
      and start.walker.lean == (done / 7 - 1) * 3 * degree
      and start.walker.is_walking == (done % 7 > 0)
      and start.walker.walked == max(done % 7 - 1, 0) * step_ticks
  }

  claim if result {
    Understudy.could_ride_out.calls.size == 21 and not Understudy.could_ride_out returned false
  }

  for lean in [-start_lean, 0, start_lean] {
    standing = Understudy.new(Walker.new(lean, max_fatigue), is_walking: false)
    if not standing.could_ride_out(gust) { return false }
    for step in 0..gait_steps {
      walking = Understudy.new(Walker.new(lean, max_fatigue, step * step_ticks), is_walking: true)
      if not walking.could_ride_out(gust) { return false }
    }
  }

  true
}
