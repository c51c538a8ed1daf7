// One try at one rope: the walker, the wind, and how it's going.
import ./walker { Side, Walker, degree, ticks_per_meter, ticks_per_second }
import ./wind { Level, Wind }

// Walking with less lean than this earns points for poise.
pub const poised_lean = 5 * degree

pub type Move = slide(Side) | walk | stand
pub type Outcome = fell | across

pub data Points { distance: Int, poise: Int, pace: Int }

pub fn Points.total(self) -> Int { @distance + @poise + @pace }

pub type Crossing {
  pub readonly level: Level,
  pub readonly walker: Walker = Walker.new(),
  pub readonly wind: Wind,
  pub readonly ticks: Size = 0,
  poised_ticks: Size = 0,
}

pub fn Crossing.new(level: Level, seed: u64) -> Crossing {
  Crossing { level, wind: Wind.new(level, seed) }
}

pub fn Crossing.meters(self) -> Int { 15 + 5 * @level }

// This is none while the walker is still on the rope.
pub fn Crossing.outcome(self) -> Outcome? {
  // **Only a lean can fell you.**
  claim (result == :fell) == (@walker.lean.abs() >= 30 * degree)

  if @walker.has_fallen() { return :fell }
  if @walker.walked >= @meters() * ticks_per_meter { :across } else { none }
}

pub fn Crossing.make_move(edit self, move: Move) {
  match move {
    :slide(side) => @walker.slide_pole(side)
    :walk => @walker.walk()
    :stand => @walker.stand_still()
  }
}

pub fn Crossing.tick(edit self) {
  require @outcome() is none

  if @walker.is_stepping() and @walker.lean.abs() < poised_lean { @poised_ticks += 1 }
  @walker.tick(@wind.push())
  @wind.tick()
  @ticks += 1
}

// What reaching the far platform is worth: 10 a meter, 10 more for each that was walked with poise,
// and 10 for each second under a par of two seconds a meter.
pub fn Crossing.points(self) -> Points {
  Points {
    distance: 10 * @meters(),
    poise: 10 * @poised_ticks / ticks_per_meter,
    pace: 10 * max(2 * @meters() - @ticks / ticks_per_second, 0),
  }
}

pub proof fn later_crossings_are_longer(earlier: Crossing, later: Crossing) {
  require earlier.level < later.level
  claim earlier.meters() < later.meters()
}
