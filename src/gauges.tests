import ./players { attempt_of, crossing_of, is_on_rope, play_steadily, waiting_on_rope }
import ./walker { Walker }

fn row_drawn_by(draw_row: fn(edit Frame)) -> Text {
  var frame = Frame.new((80, 1))
  draw_row(edit frame)
  "{frame.text().trim()}"
}

test "the wind row gives a gust's direction, strength and timing" {
  (flags, expected) = each(
    (none, "calm"),
    (some(Signal { side: :left, strength: 3, phase: :coming(50) }), "<<< GUST 3 in 2.0 s <<<"),
    (some(Signal { side: :right, strength: 1, phase: :coming(1) }), "> GUST 1 in 0.1 s >  BRACE ←"),
    (some(Signal { side: :right, strength: 3, phase: :blowing }), ">>> GUST 3 blowing  >>>"),
    (some(Signal { side: :left, strength: 2, phase: :easing }), "<< GUST 2 easing   <<  RELEASE"),
  )
  expect row_drawn_by((edit frame) => draw_wind(edit frame, 0, flags)) == expected
}

test "the wind row says BRACE from 0.8 s on the countdown, and points into the wind" {
  (side, cue) = each((walker.Side.left, "BRACE →"), (:right, "BRACE ←"))
  for ticks_left in 1..=50 {
    signal = Signal { side, strength: 3, phase: :coming(ticks_left) }
    row = row_drawn_by((edit frame) => draw_wind(edit frame, 0, signal))
    is_due = any tenths in 1..=8 { row.contains("in 0.{tenths} s") }
    expect row.contains("BRACE") == is_due and row.ends_with(cue) == is_due
  }
}

test "the lean gauge has a cell to a degree" {
  expect row_drawn_by((edit frame) => draw_lean(edit frame, 0, -12_460_000))
    == "LEAN  ╳─────────────────█───────────┼─────────────────────────────╳  12.4°"
}

test "the pole gauge shows a tap at once, and the pole behind it" {
  var walker = Walker.new()
  walker.slide_pole(:right)
  walker.slide_pole(:right)
  expect row_drawn_by((edit frame) => draw_pole(edit frame, 0, walker.pole))
    == "POLE  · · · · · · · ■ · ◇ · · · · ·"

  for _ in 0..20 { walker.tick(0) }
  expect row_drawn_by((edit frame) => draw_pole(edit frame, 0, walker.pole))
    == "POLE  · · · · · · · | · ◆ · · · · ·"
}

test "at any width, the needle is as far toward its cross as the lean is toward a fall" {
  columns = each(60, 61, 70, 80, 200)
  for degrees in -28..=28 {
    var frame = Frame.new((columns, 1))
    draw_lean(edit frame, 0, Lean(degrees * degree))
    cells = frame.text().char_list()
    (some(left), some(needle)) = (cells.find('╳'), cells.find('█')) else panic("a mark is missing")
    reach = columns / 2 - left
    expect cells[columns / 2 + reach] == '╳'
    expect ((needle - columns / 2) * 30 - degrees * reach).abs() <= 15
  }
}

test "the pole and arms gauges follow the walker who's on the rope" {
  var game = waiting_on_rope(1), frame = Frame.new((80, 24))
  game.press(:move(:stand))
  for _ in 0..55 { game.tick() }
  game.press(:move(:slide(:left)))
  draw(edit frame, game, attempt_of(game))
  expect frame.text().lines()[22].trim() == "POLE  · · · · · · ◇ ■ · · · · · · ·  ARMS ■■■■□"
}

test "after a fall, the needle is on its cross, and the number is still the true lean" {
  (columns, sign, degrees) = (each(60, 80), each(-1, 1), each(30..=36))
  var frame = Frame.new((columns, 1))
  draw_lean(edit frame, 0, Lean(sign * degrees * degree))
  between = "─".repeat(columns / 2 - 11)
  (left, right) = if sign < 0 { ("█", "╳") } else { ("╳", "█") }
  expect frame.text().trim() == "LEAN  {left}{between}┼{between}{right}  {degrees}.0°"
}

test "standing takes a bar from ARMS every two seconds, and worn-out arms fell nobody" {
  var game = waiting_on_rope(1, seed: 7)
  play_steadily(edit game, now => {
    lost = crossing_of(now).ticks / 50
    row = row_drawn_by((edit frame) => draw_arms(edit frame, 0, crossing_of(now)))
    expect row == "ARMS {"■".repeat(5 - lost)}{"□".repeat(lost)}"
    if lost < 5 { :stand } else { none }
  })

  expect is_on_rope(game) and crossing_of(game).walker.walked == 0
}
