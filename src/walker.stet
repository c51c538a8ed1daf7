// The walker's physics: a broom balanced on a palm, and a heavy pole that arrives late.
//
// Everything is in whole numbers and fixed ticks, so the same keys always give the same walk. Right
// is positive. A force is measured by the lean that would topple the walker just as hard.

pub const tick_time = 40ms
pub const ticks_per_second = 25

pub const degree = 1_000_000
pub const fall_lean = 30 * degree

// One tap moves the pole by a notch, which balances this much lean.
pub const notch = 4 * degree
pub const max_notches = 7

// The pole doesn't begin to move until this many ticks after a tap.
pub const pole_delay = 5

// The most that the lean can change in a tick. Nothing clamps it: the drag sees to that.
const max_spin = 5 * degree

const inertia = 400
const drag = 20

pub table Side | sign: Int {
  left         | -1
  right        | 1
}

pub type Lean = Int where -fall_lean - max_spin <= it <= fall_lean + max_spin
pub type Spin = Int where -max_spin <= it <= max_spin
pub type Notches = Int where -max_notches <= it <= max_notches
pub type Force = Int where -max_notches * notch <= it <= max_notches * notch

pub type Pole {
  // Where the player has asked for the pole to go.
  pub readonly aim: Notches = 0,
  // The aims of the last few ticks, oldest first, which the arms have yet to act on.
  pending: [Notches; pole_delay] = [0; pole_delay],
  // Where the pole really is.
  pub readonly offset: Force = 0,
}

fn Pole.tick(edit self) {
  target = @pending[0] * notch
  for i in 1..pole_delay { @pending[i - 1] = @pending[i] }
  @pending[pole_delay - 1] = @aim
  @offset += (target - @offset) / 4
}

pub type Walker {
  pub readonly lean: Lean,
  pub readonly spin: Spin = 0,
  pub readonly pole: Pole = Pole {},
}

pub fn Walker.new(lean: Lean = 0) -> Walker { Walker { lean } }

pub fn Walker.has_fallen(self) -> Bool { @lean.abs() >= fall_lean }

// Asks for the pole to go one notch farther to that side, if it isn't at its end.
pub fn Walker.slide_pole(edit self, side: Side) {
  if Notches.of(@pole.aim + side.sign) is some(aim) { @pole.aim = aim }
}

pub fn Walker.tick(edit self, wind: Force) {
  require not @has_fallen()

  // **No sudden fall.** The lean never jumps, so a fall is from more than 25 degrees.
  claim (@lean - old @lean).abs() <= 5 * degree

  @pole.tick()
  force = @lean + @pole.offset + wind
  @spin += force / inertia - @spin / drag
  @lean += @spin
}
