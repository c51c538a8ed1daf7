// The steady walker: a stand-in for a practiced player, with a person's limits, who rehearses each
// gust before the game may use it.
import ./gust { Gust, Signal }
import ./walker {
  Side, Walker, degree, gait_steps, max_fatigue, max_notches, notch, step_ticks, ticks_per_second,
}

// It sees everything 0.28 s late, and taps at most five times a second.
const reaction_ticks = 7
const tap_ticks = 5

// It starts to lean the pole into a gust when it sees that one is this near.
const lead_ticks = 20

// A rehearsal starts with up to `start_lean`, may never pass `safe_lean`, and has to end within
// `settled_lean`. Staying well short of a fall leaves a real player room for mistakes.
const start_lean = 3 * degree
const settled_lean = 6 * degree
const safe_lean = 20 * degree

// What a player can tell from the screen. `drift` is the change in the lean over a second.
pub data Sight { lean: Int, drift: Int, flags: Signal? }

pub fn Sight.of(walker: Walker, flags: Signal?) -> Sight {
  Sight { lean: walker.lean, drift: walker.spin * ticks_per_second, flags }
}

fn Sight.expected_wind(self) -> Int {
  signal = @flags else return 0
  is_due = match signal.phase {
    :coming(ticks_left) => ticks_left <= lead_ticks
    :blowing => true
    :easing => false
  }

  if is_due { signal.side.sign * signal.strength } else { 0 }
}

// Where the pole should be: against the wind, the lean and the drift.
fn Sight.best_aim(self) -> Int {
  pull = @lean * 3 / 2 + @drift * 5 / 4
  notches = (pull + notch / 2).floor_div(notch)
  (-notches - @expected_wind()).clamp(-max_notches, max_notches)
}

pub type SteadyPlayer { unnoticed: Deque<Sight>, aim: Int = 0, ticks_to_next_tap: Size = 0 }

pub fn SteadyPlayer.new() -> SteadyPlayer { SteadyPlayer { unnoticed: Deque() } }

// Call this once in each tick. It returns the way to slide the pole, if it's time to tap.
pub fn SteadyPlayer.watch(edit self, sight: Sight) -> Side? {
  @unnoticed.push_back(sight)
  if @unnoticed.size <= reaction_ticks { return none }

  noticed = @unnoticed.pop_front() else panic("a sight was just added")
  if @ticks_to_next_tap > 0 { @ticks_to_next_tap -= 1 }
  wanted = noticed.best_aim()
  if @ticks_to_next_tap > 0 or wanted == @aim { return none }

  side: Side = if wanted < @aim { :left } else { :right }
  @aim += side.sign
  @ticks_to_next_tap = tap_ticks
  side
}

// Plays a gust and its lull with the game's own physics.
fn rides_out(gust: Gust, start: Walker) -> Bool {
  var walker = copy start, player = SteadyPlayer.new()
  for age in 0..gust.ticks() {
    if player.watch(Sight.of(walker, gust.signal(age))) is some(side) { walker.slide_pole(side) }
    walker.tick(gust.push(age))
    if walker.lean.abs() > safe_lean { return false }
  }

  walker.lean.abs() <= settled_lean
}

// A player may meet a gust leaning either way, and standing or at any step of the gait. So each of
// those is rehearsed, and with worn-out arms.
pub fn is_survivable(gust: Gust) -> Bool {
  for lean in [-start_lean, 0, start_lean] {
    if not rides_out(gust, Walker.new(lean, max_fatigue)) { return false }
    for step in 0..gait_steps {
      var walker = Walker.new(lean, max_fatigue, step * step_ticks)
      walker.walk()
      if not rides_out(gust, walker) { return false }
    }
  }

  true
}
