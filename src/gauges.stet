// The rows of text above and below the picture.
import extra/tui { Color, Frame, Style }
import ./attempt { Attempt }
import ./crossing { Crossing, poised_lean }
import ./flags { strength_color }
import ./game { Game }
import ./gust { Signal }
import ./lettering { draw_totals, faint, put_centered, strong }
import ./walker { Lean, Pole, degree, fall_lean, max_fatigue, max_notches, notch, ticks_per_second }

pub const rows_above = 2
pub const rows_below = 3

// The lean gauge turns red here, where the pole can barely bring the walker back.
const dire_lean = 20 * degree

// Taps that start 0.8 s before a gust bring the pole there along with it.
const brace_ticks = 20

pub fn draw(edit frame: Frame, game: Game, attempt: Attempt) {
  claim before draw_lean(_, _, lean) { lean == attempt.crossing.walker.lean }
  claim draw_lean called
  claim before draw_wind(_, _, shown) { shown == attempt.crossing.wind.flags() }
  claim if attempt.is_on_rope() { draw_wind called }

  walker = attempt.crossing.walker
  draw_progress(edit frame, 0, game, attempt)
  if attempt.is_on_rope() { draw_wind(edit frame, 1, attempt.crossing.wind.flags()) }
  draw_lean(edit frame, frame.rows - 3, walker.lean)
  draw_pole(edit frame, frame.rows - 2, walker.pole)
  draw_arms(edit frame, frame.rows - 2, attempt.crossing)
  put_centered(
    edit frame,
    frame.rows - 1,
    "←→ slide pole   ↑ walk   ↓ stand   P pause   Q quit",
    faint,
  )
}

fn tenths_text(tenths: Int) -> Text { "{tenths / 10}.{tenths % 10}" }

fn draw_progress(edit frame: Frame, row: Int, game: Game, attempt: Attempt) {
  crossing = attempt.crossing
  frame.put(1, row, "CROSSING {crossing.rope}", strong)
  frame.append("  {crossing.whole_meters_behind()}/{crossing.meters()} m", Style {})
  if attempt.speed is :practice {
    put_centered(edit frame, row, " PRACTICE ", Style { color: :cyan, bold: true, reverse: true })
  }

  draw_totals(edit frame, row, game)
}

// Says in words what the flags show, and what to do about it.
fn draw_wind(edit frame: Frame, row: Int, flags: Signal?) {
  signal = flags else return put_centered(edit frame, row, "calm", faint)
  timing = match signal.phase {
    :coming(ticks_left) => "in {tenths_text((10 * ticks_left).ceil_div(ticks_per_second))} s"
    :blowing => "blowing "
    :easing => "easing  "
  }

  arrows = (if signal.side is :left { "<" } else { ">" }).repeat(signal.strength)
  style = Style {
    color: strength_color(signal.strength).color(),
    bold: true,
    reverse: signal.phase is :blowing,
  }

  put_centered(edit frame, row, " {arrows} GUST {signal.strength} {timing} {arrows} ", style)

  // The cue goes to one side, so that the countdown doesn't jump when it appears.
  if cue_for(signal) is some(cue) { frame.append(" {cue}", strong) }
}

// What to do with the pole, if it's time to move it.
fn cue_for(signal: Signal) -> Text? {
  upwind = if signal.side is :left { "→" } else { "←" }
  match signal.phase {
    :coming(ticks_left) if ticks_left <= brace_ticks => "BRACE {upwind}"
    :coming(_) | :blowing => none
    :easing => "RELEASE"
  }
}

// The cells from the middle of the lean gauge to either end, which is a fall.
type Reach = Int where 0 <= it <= 30

// Returns the needle's cell, counting from the middle.
fn needle_cell(lean: Lean, reach: Reach) -> Int {
  // **True needle.** It's on the gauge's cell that's nearest to the lean, which is an end in a
  // fall.
  claim if lean.abs() < 30 * degree {
    (result * 30 * degree - lean * reach).abs() <= 15 * degree
  } else {
    result == lean.sign() * reach
  }

  lean.sign() * min((lean.abs() * reach + fall_lean / 2) / fall_lean, reach)
}

// Returns the number beside the gauge, in tenths of a degree.
fn lean_reading(lean: Lean) -> Int {
  // **True reading.** It's within a tenth of a degree, and reaches 30 only in a fall.
  claim 0 <= lean.abs() - result * 100_000 < 100_000
  claim (result >= 300) == (lean.abs() >= 30 * degree)

  lean.abs() * 10 / degree
}

fn lean_color(lean: Int) -> Color {
  if lean.abs() < poised_lean { :green } else if lean.abs() < dire_lean { :yellow } else { :red }
}

fn draw_lean(edit frame: Frame, row: Int, lean: Lean) {
  middle = frame.columns / 2
  reach = (middle - 10).clamp(1, 30)
  frame.put(middle - reach - 6, row, "LEAN", strong)
  for cell in -reach..=reach {
    mark = if cell == 0 { "┼" } else if cell.abs() == reach { "╳" } else { "─" }
    frame.put(middle + cell, row, mark, Style { color: lean_color(cell * fall_lean / reach) })
  }

  style = Style { color: lean_color(lean), bold: true }
  frame.put(middle + needle_cell(lean, reach), row, "█", style)
  frame.put(middle + reach + 3, row, "{tenths_text(lean_reading(lean))}°".pad_start(5), style)
}

// The diamond jumps at a tap, and the block follows it as the pole does.
fn draw_pole(edit frame: Frame, row: Int, pole: Pole) {
  middle = frame.columns / 2
  frame.put(middle - 2 * max_notches - 6, row, "POLE", strong)
  for notches in -max_notches..=max_notches {
    frame.put(middle + 2 * notches, row, if notches == 0 { "|" } else { "·" }, faint)
  }

  cell = (2 * pole.offset + notch / 2).floor_div(notch)
  frame.put(middle + cell, row, "■", Style { color: :cyan })
  frame.put(middle + 2 * pole.aim, row, if cell == 2 * pole.aim { "◆" } else { "◇" }, Style {
    color: :cyan,
    bold: true,
  })
}

fn draw_arms(edit frame: Frame, row: Int, crossing: Crossing) {
  bars = (5 * (max_fatigue - crossing.walker.fatigue)).ceil_div(max_fatigue)
  frame.put(frame.columns / 2 + 2 * max_notches + 3, row, "ARMS ", strong)
  frame.append("■".repeat(bars), Style { color: if bars > 2 { :green } else { :yellow } })
  frame.append("□".repeat(5 - bars), Style { color: if bars > 0 { :usual } else { :red } })
}
