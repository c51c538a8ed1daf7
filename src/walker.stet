// The walker's physics: a broom balanced on a palm, and a heavy pole that arrives late.
//
// Everything is in whole numbers and fixed ticks, so the same keys always give the same walk. Right
// is positive. A force is measured by the lean that would topple the walker just as hard.

pub const tick_time = 40ms
pub const ticks_per_second = 25

pub const degree = 1_000_000
pub const fall_lean = 30 * degree

// One tap moves the pole by a notch, which balances this much lean.
pub const notch = 4 * degree
pub const max_notches = 7

// The pole doesn't begin to move until this many ticks after a tap.
pub const pole_delay = 5

pub const step_ticks = 15
pub const ticks_per_meter = 2 * step_ticks

// Standing for ten seconds wears the arms out, and walking for as long rests them.
pub const max_fatigue = 10 * ticks_per_second

// Each step begins with a shove, in degrees. The gait is uneven, and repeats after six steps.
pub const gait_steps = 6
const shoves: [Int; gait_steps] = [-10, 14, -15, 11, -12, 12]
const shove_ticks = 6

// The most that the lean can change in a tick. Nothing clamps it: the drag sees to that.
const max_spin = 6 * degree

const inertia = 400
const drag = 20

pub table Side | sign: Int {
  left         | -1
  right        | 1
}

pub type Lean = Int where -fall_lean - max_spin <= it <= fall_lean + max_spin
pub type Spin = Int where -max_spin <= it <= max_spin
pub type Notches = Int where -max_notches <= it <= max_notches
pub type Fatigue = Int where 0 <= it <= max_fatigue
pub type Force = Int where -max_notches * notch <= it <= max_notches * notch

pub type Pole {
  // Where the player has asked for the pole to go.
  pub readonly aim: Notches = 0,
  // The aims of the last few ticks, oldest first, which the arms have yet to act on.
  pending: [Notches; pole_delay] = [0; pole_delay],
  // Where the pole really is.
  pub readonly offset: Force = 0,
}

pub spec fn Pole.is_at_rest(self) -> Bool {
  @aim == 0 and @offset == 0 and every aim in @pending { aim == 0 }
}

fn Pole.tick(edit self, fatigue: Fatigue) {
  // No tap is lost or jumps the queue.
  claim @aim == old @aim and @pending[..] == (old @pending)[1..] + [@aim]

  // **A heavy pole.** It closes from a tenth to a quarter of the gap to the oldest aim.
  claim {
    gap = (old @pending)[0] * notch - old @offset
    gap.abs() / 10 <= (@offset - old @offset) * gap.sign() <= gap.abs() / 4
      and (gap != 0 or @offset == old @offset)
  }

  target = @pending[0] * notch
  for i in 1..pole_delay { @pending[i - 1] = @pending[i] }
  @pending[pole_delay - 1] = @aim

  // Fresh arms close a quarter of the gap in a tick, and worn-out ones a tenth.
  @offset += (target - @offset) * max_fatigue / (4 * max_fatigue + 6 * fatigue)
}

pub type Walker {
  pub readonly lean: Lean,
  pub readonly spin: Spin = 0,
  pub readonly pole: Pole = Pole {},
  pub readonly fatigue: Fatigue,
  // Whether the player wants another step after this one.
  pub readonly is_walking: Bool = false,
  // How far along the rope the walker is, in ticks of walking.
  pub readonly walked: Size,
}

pub fn Walker.new(lean: Lean = 0, fatigue: Fatigue = 0, walked: Size = 0) -> Walker {
  Walker { lean, fatigue, walked }
}

pub fn Walker.has_fallen(self) -> Bool { @lean.abs() >= fall_lean }

// Asks for the pole to go one notch farther to that side, if it isn't at its end.
pub fn Walker.slide_pole(edit self, side: Side) {
  claim @pole.aim == (old @pole.aim + if side is :left { -1 } else { 1 }).clamp(-7, 7)

  if Notches.of(@pole.aim + side.sign) is some(aim) { @pole.aim = aim }
}

pub fn Walker.walk(edit self) { @is_walking = true }

pub fn Walker.stand_still(edit self) { @is_walking = false }

// A step that has begun is always finished.
pub fn Walker.is_stepping(self) -> Bool { @is_walking or @walked % step_ticks != 0 }

// On one foot a lean pulls harder, so it pays to stop when in trouble.
fn Walker.wobble(self) -> Int {
  step = @walked / step_ticks
  shove = if @walked % step_ticks < shove_ticks { shoves[step % gait_steps] } else { 0 }
  shove * degree + @lean / 4
}

pub fn Walker.tick(edit self, wind: Force) {
  require not @has_fallen()

  // **No sudden fall.** The lean never jumps, so a fall is from 24 degrees or more.
  claim (@lean - old @lean).abs() <= 6 * degree
  claim old @walked <= @walked <= old @walked + 1

  // **Nothing unseen.** All that tips the walker is the lean, the pole and the wind, each at its
  // face value, and a step's wobble. That's a shove of up to 15 degrees, and a quarter of the lean.
  claim @lean == old @lean + @spin
  claim {
    gain = @spin - old @spin + old @spin / drag
    seen = old @lean + @pole.offset + wind
    if @walked == old @walked {
      gain == seen / inertia
    } else {
      (gain * inertia - seen - old @lean / 4).abs() < 15 * degree + inertia
    }
  }

  // **A lean that's left alone gets worse,** on two feet in calm air. It's too
  // small to count if it's under a thousandth of a degree.
  claim if wind == 0 and @pole.offset == 0 and @walked == old @walked {
    every side in [-1, 1] {
      if side * old @lean >= degree / 1000 and side * old @spin >= 0 {
        side * @lean > side * old @lean and side * @spin > 0
      }
    }
  }

  @pole.tick(@fatigue)
  var force = @lean + @pole.offset + wind
  if @is_stepping() {
    force += @wobble()
    @walked += 1
    @fatigue = max(@fatigue - 1, 0)
  } else {
    @fatigue = min(@fatigue + 1, max_fatigue)
  }

  @spin += force / inertia - @spin / drag
  @lean += @spin
}

// This is for claims, which can't call `tick`.
pub fn Walker.after_tick(self, wind: Force) -> Walker {
  require not @has_fallen()

  var next = self
  next.tick(wind)
  next
}

// Whether these differ only in what the player has asked for since the last tick.
pub spec fn Walker.is_same_moment(self, other: Walker) -> Bool {
  self == Walker { ..other, is_walking: @is_walking, pole: Pole { ..other.pole, aim: @pole.aim } }
}

// **The pole answers late.** Wherever it's aimed in each of the next five ticks, and whatever it
// was doing already, the pole and the lean go just as they would have with no taps at all. Those
// aims are then the next that it acts on.
pub fn taps_are_unfelt_for_five_ticks(
  start: Walker,
  aims: [Notches; 5],
  winds: [Force; 5],
) -> Bool {
  claim result

  var tapped = start, untouched = start
  for tick in 0..5 {
    if tapped.has_fallen() { break }
    tapped.pole.aim = aims[tick]
    tapped.tick(winds[tick])
    untouched.tick(winds[tick])
    if tapped.pole.offset != untouched.pole.offset or tapped.lean != untouched.lean { return false }
  }

  tapped.has_fallen() or tapped.pole.pending == aims
}
