// One try at one rope: the walker, the wind, and how it's going.
import ./gust { Signal }
import ./rope { Rope, meters_of }
import ./walker { Side, Walker, degree, step_ticks, ticks_per_meter, ticks_per_second }
import ./wind { Wind }

// Walking with less lean than this earns points for poise.
pub const poised_lean = 5 * degree

// There's a mark every 5 m. This is in ticks of walking.
const mark_spacing = 5 * ticks_per_meter

pub type Move = slide(Side) | walk | stand
pub type Outcome = fell | across

pub data Points { distance: Int, poise: Int, pace: Int }

pub fn Points.total(self) -> Int { @distance + @poise + @pace }

// How things stood at one moment of a crossing.
type Spot { walked: Size = 0, ticks: Size = 0, poised_ticks: Size = 0, wind: Wind }

// In calm air and between steps, a walker with a centered pole has missed nothing of any warning.
spec fn Spot.is_calm(self) -> Bool { @wind.flags() is none and @walked % 15 == 0 }

pub type Crossing {
  pub readonly rope: Rope,
  pub readonly walker: Walker = Walker.new(),
  pub readonly wind: Wind,
  pub readonly ticks: Size = 0,
  poised_ticks: Size = 0,
  // The latest moment at which the flags were down and the walker was between steps.
  last_calm: Spot,
  // Where going back leads, which is what `last_calm` was as the walker reached the last mark.
  checkpoint: Spot,
  // What `ticks` was last put back to, if the walker has gone back.
  rewound_ticks: Size? = none,
  // What the flags showed before each tick since the start, or since going back.
  flown: ProofOnly<List<Signal?>> = proof_only([]),
  // How things stood at each tick on the clock, up to and including this one.
  trail: ProofOnly<List<Spot>>,
}
  claim @trail.size == @ticks + 1 and identical(@trail[@ticks], @here())
  claim @checkpoint.ticks <= @last_calm.ticks <= @ticks
  claim identical(@trail[@last_calm.ticks], @last_calm)
  claim identical(@trail[@checkpoint.ticks], @checkpoint)
  claim @wind.rope == @rope
  claim @flown.size == @ticks - (@rewound_ticks else 0)
  claim if @wind.gust is some(latest) and @wind.flags() is not none {
    @wind.age <= @flown.size
      and every age in 0..@wind.age { @flown[@flown.size - @wind.age + age] == latest.signal(age) }
  }
  claim @last_calm.wind.rope == @rope and @last_calm.is_calm()
  claim @checkpoint.wind.rope == @rope and @checkpoint.is_calm()
  claim if @here().is_calm() { @last_calm.ticks == @ticks }
  claim @checkpoint.walked <= @last_calm.walked <= @walker.walked
  claim @checkpoint.walked < 30 * meters_of(@rope)
  claim every method { old @rewound_ticks is none or @rewound_ticks is not none }

// Whether the flags give this push's direction, and at least its strength.
spec fn warns_of(flags: Signal?, push: Int) -> Bool {
  flags is some(shown)
    and (shown.side is :right) == (push > 0)
    and push.abs() <= shown.strength * 4 * degree
}

pub fn Crossing.new(rope: Rope, seed: u64) -> Crossing {
  claim result.rope == rope and result.is_at_start()
  claim identical(result.checkpoint, Spot { wind: result.wind }) and result.poised_ticks == 0

  wind = Wind.new(rope, seed)
  start = Spot { wind }
  Crossing { rope, wind, last_calm: start, checkpoint: start, trail: proof_only([start]) }
}

spec fn Crossing.here(self) -> Spot {
  Spot { walked: @walker.walked, ticks: @ticks, poised_ticks: @poised_ticks, wind: @wind }
}

pub spec fn Crossing.has_gone_back(self) -> Bool { @rewound_ticks is not none }

// Upright, still and rested, in calm air.
pub spec fn Crossing.is_at_start(self) -> Bool {
  @ticks == 0
    and @wind.gust is none
    and @walker is Walker { lean: 0, spin: 0, fatigue: 0, walked: 0, .. }
    and @walker.pole.is_at_rest()
}

pub fn Crossing.meters(self) -> Int { meters_of(@rope) }

pub fn Crossing.meters_behind(self) -> F64 { F64(@walker.walked) / F64(ticks_per_meter) }

pub fn Crossing.meters_ahead(self) -> F64 { F64(@meters()) - @meters_behind() }

// How far along the player is told that the walker is.
pub fn Crossing.whole_meters_behind(self) -> Int { @walker.walked / ticks_per_meter }

// This is none while the walker is still on the rope.
pub fn Crossing.outcome(self) -> Outcome? {
  // **Only a lean can fell you.**
  claim (result == :fell) == (@walker.lean.abs() >= 30 * degree)
  claim (result == :across) == (result != :fell and @walker.walked >= 30 * @meters())

  if @walker.has_fallen() { return :fell }
  if @walker.walked >= @meters() * ticks_per_meter { :across } else { none }
}

// This names only what may differ, so that it also covers a field that's added later.
pub spec fn Crossing.is_same_moment(self, other: Crossing) -> Bool {
  @walker.is_same_moment(other.walker) and identical(self, Crossing { ..other, walker: @walker })
}

pub fn Crossing.make_move(edit self, move: Move) {
  match move {
    :slide(side) => @walker.slide_pole(side)
    :walk => @walker.walk()
    :stand => @walker.stand_still()
  }
}

pub fn Crossing.tick(edit self) {
  require @outcome() is none

  // The walker feels the wind's push, which is the one that was rehearsed, and no other.
  spec push = (old @wind).push()
  claim @walker == (old @walker).after_tick(push)
  claim Wind.tick.calls.size == 1
  claim @rope == old @rope

  // **Fair warning, as it's felt.** The flags show that push now, and have at every tick of the
  // last two seconds. What they showed before going back doesn't count.
  claim @flown == old @flown + [(old @wind).flags()]
  claim if push != 0 {
    @flown.size > 50
      and every tick in @flown.size - 51..@flown.size { warns_of(@flown[tick], push) }
  }

  // **The wind goes its own way,** whatever the walker does. So one that's put back to an earlier
  // moment brings the same gusts again.
  claim identical(@wind, (old @wind).after_tick())
  claim identical(@trail, old @trail + [@here()])

  // **The marks** are at each multiple of 5 m short of the far platform. Stepping onto one makes
  // the latest calm moment the checkpoint, and nothing else moves that.
  claim identical(@last_calm, if @here().is_calm() { @here() } else { old @last_calm })
  claim {
    walked = @walker.walked
    is_at_mark = walked > old @walker.walked and walked % 150 == 0 and walked < 30 * @meters()
    identical(@checkpoint, if is_at_mark { @last_calm } else { old @checkpoint })
  }

  @flown = proof_only(@flown + [@wind.flags()])
  is_stepping = @walker.is_stepping()
  if is_stepping and @walker.lean.abs() < poised_lean { @poised_ticks += 1 }
  @walker.tick(@wind.push())
  @wind.tick()
  @ticks += 1

  walked = @walker.walked
  here = Spot { walked, ticks: @ticks, poised_ticks: @poised_ticks, wind: @wind }
  @trail = proof_only(@trail + [here])
  if @wind.flags() is none and walked % step_ticks == 0 { @last_calm = here }
  if is_stepping and walked % mark_spacing == 0 and walked < meters_of(@rope) * ticks_per_meter {
    @checkpoint = @last_calm
  }
}

// Where going back leads, in whole meters.
pub fn Crossing.checkpoint_meters(self) -> Int { @checkpoint.walked / ticks_per_meter }

// Upright, still and rested at the other's checkpoint, with that moment's wind, time and poise.
pub spec fn Crossing.is_back_at_checkpoint_of(self, other: Crossing) -> Bool {
  @rope == other.rope
    and @rewound_ticks == other.checkpoint.ticks
    and @walker is Walker { lean: 0, spin: 0, fatigue: 0, is_walking: false, .. }
    and @walker.pole.is_at_rest()
    and identical(@here(), other.checkpoint)
    and identical(@last_calm, other.checkpoint)
    and identical(@checkpoint, other.checkpoint)
}

pub fn Crossing.go_back(edit self) {
  claim @is_back_at_checkpoint_of(old self)

  // **The same gusts in the same places.** The place, the wind, the time and the poise are all
  // those of one moment that this crossing really had, and the flags were down then.
  claim @ticks <= old @ticks and identical(@here(), (old @trail)[@ticks])
  claim @wind.flags() is none

  @walker = Walker.new(walked: @checkpoint.walked)
  @wind = @checkpoint.wind
  @ticks = @checkpoint.ticks
  @poised_ticks = @checkpoint.poised_ticks
  @last_calm = @checkpoint
  @rewound_ticks = @ticks
  @flown = proof_only([])
  @trail = proof_only(@trail[..@ticks + 1])
}

// What reaching the far platform is worth: 10 a meter, 10 more for each that was walked with poise,
// and 10 for each second under a par of two seconds a meter.
pub fn Crossing.points(self) -> Points {
  Points {
    distance: 10 * @meters(),
    poise: 10 * @poised_ticks / ticks_per_meter,
    pace: 10 * max(2 * @meters() - @ticks / ticks_per_second, 0),
  }
}

pub proof fn later_crossings_are_longer(earlier: Crossing, later: Crossing) {
  require earlier.rope < later.rope
  claim earlier.meters() < later.meters()
}
