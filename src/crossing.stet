// One try at one rope: the walker, the wind, and how it's going.
import ./gust { Signal }
import ./walker { Side, Walker, degree, ticks_per_meter, ticks_per_second }
import ./wind { Level, Wind }

// Walking with less lean than this earns points for poise.
pub const poised_lean = 5 * degree

pub type Move = slide(Side) | walk | stand
pub type Outcome = fell | across

pub data Points { distance: Int, poise: Int, pace: Int }

pub fn Points.total(self) -> Int { @distance + @poise + @pace }

pub type Crossing {
  pub readonly level: Level,
  pub readonly walker: Walker = Walker.new(),
  pub readonly wind: Wind,
  pub readonly ticks: Size = 0,
  poised_ticks: Size = 0,
  // What the flags showed before each tick so far.
  flown: ProofOnly<List<Signal?>> = proof_only([]),
}
  claim @wind.level == @level
  claim @flown.size == @ticks and @wind.age <= @ticks
  claim if @wind.gust is some(latest) {
    every age in 0..@wind.age { @flown[@ticks - @wind.age + age] == latest.signal(age) }
  }

// Whether the flags give this push's direction, and at least its strength.
spec fn warns_of(flags: Signal?, push: Int) -> Bool {
  flags is some(shown)
    and (shown.side is :right) == (push > 0)
    and push.abs() <= shown.strength * 4 * degree
}

pub fn Crossing.new(level: Level, seed: u64) -> Crossing {
  claim result.level == level and result.is_at_start()

  Crossing { level, wind: Wind.new(level, seed) }
}

// Upright, still and rested, in calm air.
pub spec fn Crossing.is_at_start(self) -> Bool {
  @ticks == 0
    and @wind.gust is none
    and @walker is Walker { lean: 0, spin: 0, fatigue: 0, walked: 0, .. }
    and @walker.pole.is_at_rest()
}

pub fn meters_of(level: Level) -> Int { 15 + 5 * level }

pub fn Crossing.meters(self) -> Int { meters_of(@level) }

// This is none while the walker is still on the rope.
pub fn Crossing.outcome(self) -> Outcome? {
  // **Only a lean can fell you.**
  claim (result == :fell) == (@walker.lean.abs() >= 30 * degree)
  claim (result == :across) == (result != :fell and @walker.walked >= 30 * @meters())

  if @walker.has_fallen() { return :fell }
  if @walker.walked >= @meters() * ticks_per_meter { :across } else { none }
}

// This names only what may differ, so that it also covers a field that's added later.
pub spec fn Crossing.is_same_moment(self, other: Crossing) -> Bool {
  @walker.is_same_moment(other.walker) and identical(self, Crossing { ..other, walker: @walker })
}

pub fn Crossing.make_move(edit self, move: Move) {
  match move {
    :slide(side) => @walker.slide_pole(side)
    :walk => @walker.walk()
    :stand => @walker.stand_still()
  }
}

pub fn Crossing.tick(edit self) {
  require @outcome() is none

  // The walker feels the wind's push, which is the one that was rehearsed, and no other.
  spec push = (old @wind).push()
  claim @walker == (old @walker).after_tick(push)
  claim Wind.tick.calls.size == 1
  claim @level == old @level

  // **Fair warning, as it's felt.** The flags show that push now, and have at every tick of the
  // last two seconds.
  claim @flown == old @flown + [(old @wind).flags()]
  claim if push != 0 {
    @ticks > 50 and every tick in @ticks - 51..@ticks { warns_of(@flown[tick], push) }
  }

  @flown = proof_only(@flown + [@wind.flags()])
  if @walker.is_stepping() and @walker.lean.abs() < poised_lean { @poised_ticks += 1 }
  @walker.tick(@wind.push())
  @wind.tick()
  @ticks += 1
}

// What reaching the far platform is worth: 10 a meter, 10 more for each that was walked with poise,
// and 10 for each second under a par of two seconds a meter.
pub fn Crossing.points(self) -> Points {
  Points {
    distance: 10 * @meters(),
    poise: 10 * @poised_ticks / ticks_per_meter,
    pace: 10 * max(2 * @meters() - @ticks / ticks_per_second, 0),
  }
}

pub proof fn later_crossings_are_longer(earlier: Crossing, later: Crossing) {
  require earlier.level < later.level
  claim earlier.meters() < later.meters()
}
