// One gust: how it pushes the walker, and what the flags say about it. Its age counts ticks from
// the moment that the flags first show it.
import ./walker { Force, Side, degree, notch, ticks_per_second }

pub const warning_ticks = 2 * ticks_per_second

// A gust takes this long to build up, and as long to die away.
const ramp_ticks = 20

// With a late pole, the end of a gust is as dangerous as its start, so the flags sag before it
// begins to die away.
const easing_ticks = ramp_ticks + 15

// The wind keeps to these limits. A harsher gust can pass its rehearsals, and still fell a steady
// walker who stops and starts: the pole has too little room to spare, or a swing too little time to
// die down.
pub const max_strength = 3
pub const min_lull_ticks = 40

// How many notches of the pole it takes to balance a gust.
pub type Strength = Int where 1 <= it <= max_strength
pub type BlowTicks = Int where 60 <= it <= 150
pub type LullTicks = Int where min_lull_ticks <= it <= 150

// The wind never blows a gale, and nothing can draw one. A gust can hold one only so that a test
// can show that the rehearsals refuse it.
pub const gale_strength = 5
type StrengthOrGale = Int where 1 <= it <= gale_strength

// `side` is the side that it pushes the walker toward. The lull is the calm that follows it.
pub data Gust { side: Side, strength: StrengthOrGale, blow_ticks: BlowTicks, lull_ticks: LullTicks }

pub type Phase = coming(ticks_left: Size) | blowing | easing

// What the flags show. In calm air there's no signal, and they hang limp.
pub data Signal { side: Side, strength: StrengthOrGale, phase: Phase }

fn Gust.end(self) -> Size { warning_ticks + @blow_ticks }

// The whole of the warning, the blow and the lull.
pub fn Gust.ticks(self) -> Size { @end() + @lull_ticks }

pub fn Gust.push(self, age: Size) -> Force {
  ramp = min(age - warning_ticks, @end() - age).clamp(0, ramp_ticks)
  size = @strength * (notch / ramp_ticks) * ramp
  match @side {
    :left => -size
    :right => size
  }
}

pub fn Gust.signal(self, age: Size) -> Signal? {
  if age >= @end() { return none }

  phase: Phase = if age < warning_ticks {
    :coming(warning_ticks - age)
  } else if age < @end() - easing_ticks {
    :blowing
  } else {
    :easing
  }

  Signal { side: @side, strength: @strength, phase }
}

// **Fair warning.** If a gust is pushing, the flags have shown which way, and a strength that it
// doesn't exceed, at every tick of the last two seconds.
pub proof fn flags_warn_in_time(gust: Gust, age: Size, ticks_ago: Size) {
  require gust.push(age) != 0, ticks_ago <= 50

  claim ticks_ago <= age
  claim gust.signal(age - ticks_ago) is some(shown)
    and (shown.side is :right) == (gust.push(age) > 0)
    and gust.push(age).abs() <= shown.strength * 4 * degree
}

// **No bluffing.** A gust reaches the very strength that the flags show, at first or later.
pub proof fn flags_do_not_exaggerate(gust: Gust, age: Size) {
  claim gust.signal(0) is some(shown) and gust.push(70).abs() == shown.strength * 4 * degree
  claim if gust.signal(age) is some(later) { gust.push(70).abs() == later.strength * 4 * degree }
}
