import ./figure
import ./game { Game }
import ./gorge
import ./picture { Look }
import ./pixels { black, empty_picture, picture_on_screen, pixels_in, pixels_where, white }
import ./players { attempt_of, crossing_of, moments_of_play, play_steadily, waiting_on_rope }
import ./walker { Side, ticks_per_second }

// Returns how many pixels a near flag reaches to the left of its staff, and to the right.
fn reach_of(signal: Signal?) -> (Int, Int) {
  var picture = Picture.new(80, 19, :silhouettes), left = 0, right = 0
  draw_flag(edit picture, Camera.new(picture), 0.0, 2.5, signal, 0.0)
  for (x, _) in pixels_in(picture, rgb(0xffffff)) {
    (left, right) = (max(left, 40 - x), max(right, x - 40))
  }

  (left, right)
}

test "a flag points downwind, and is longer in a stronger gust" {
  side = each(Side.all)
  phase = each(gust.Phase.coming(50), :blowing, :easing)
  var shorter = 1
  for strength in 1..=3 {
    (left, right) = reach_of(Signal { side, strength, phase })
    (downwind, upwind) = if side is :left { (left, right) } else { (right, left) }
    expect upwind <= 1 and downwind > shorter
    shorter = downwind
  }
}

test "in calm air a flag hangs" { expect reach_of(none) == (0, 0) }

test "a flag in the gust's color is in view from one end of the rope to the other" {
  var crossing = copy crossing_of(waiting_on_rope(1, seed: each(1, 2)))
  play_steadily(edit crossing, now => {
    if now.wind.flags() is some(signal) and now.ticks % 5 == 0 {
      var picture = Picture.new(80, 19, :painted)
      draw(edit picture, Camera.new(picture), now, 0.0)
      expect pixels_in(picture, strength_color(signal.strength)).size > 0
    }

    :walk
  })
}

fn draw_as_of(game: Game, edit picture: Picture) {
  seconds = F64(crossing_of(game).ticks) / F64(ticks_per_second)
  draw(edit picture, Camera.new(picture), crossing_of(game), seconds)
}

fn is_near(a: Rgb, b: Rgb) -> Bool {
  (Int(a.red) - b.red).abs() + (Int(a.green) - b.green).abs() + (Int(a.blue) - b.blue).abs() < 70
}

// Draws the flags on an empty picture, and returns where their cloth is. Its bands are bright and
// pale in turn, and on a small screen few of its pixels are purely either.
fn cloth_of(game: Game, size: (Int, Int), look: Look, strength: Strength) -> List<(Int, Int)> {
  var picture = empty_picture(size, look)
  draw_as_of(game, edit picture)
  bright = if look is :silhouettes { white } else { strength_color(strength) }
  pixels_where(picture, color => is_near(color, bright) or is_near(color, bright.mix(white, 0.6)))
}

// The flags stand in pairs, one on each side of the rope, so only the wind makes them lopsided.
test "in every gust, the flags along the rope point the way that it pushes" {
  look = each(Look.all)
  var seen = Set<(Side, Int)>()
  for game in moments_of_play() {
    signal = crossing_of(game).wind.flags() else continue
    from_rope = cloth_of(game, (240, 40), look, signal.strength).map(((x, _)) => x - 120).sorted()
    expect (from_rope[0] + from_rope[from_rope.size - 1]).sign() == signal.side.sign
    seen.add((signal.side, signal.strength))
  }

  expect seen.size == 6
}

test "a whole frame has the flags, and only the walker hides any part of them" {
  set_time_limit(120s)
  size = each((60, 18), (80, 24), (60, 50))
  look = each(Look.all)
  for game in moments_of_play() {
    var behind = empty_picture(size, look), walker = empty_picture(size, :painted)
    gorge.draw(edit behind, Camera.new(behind), crossing_of(game))
    draw_as_of(game, edit behind)
    figure.draw(edit walker, Camera.new(walker), attempt_of(game))
    screen = picture_on_screen(game, size, look)
    expect pixels_in(walker, black).all(((x, y)) => screen.at(x, y) == behind.at(x, y))

    signal = crossing_of(game).wind.flags() else continue
    expect cloth_of(game, size, look, signal.strength).any(((x, y)) => walker.at(x, y) == black)
  }
}

fn lowest_cloth(phase: gust.Phase) -> Int? {
  var picture = Picture.new(200, 55, :painted)
  signal = Signal { side: :right, strength: 3, phase }
  draw_flag(edit picture, Camera.new(picture), 0.0, 2.5, signal, 0.0)
  pixels_in(picture, strength_color(3)).map(((_, y)) => y).max()
}

test "a flag sags when its gust is about to die away" {
  expect lowest_cloth(:easing) is some(sagging)
    and lowest_cloth(each(gust.Phase.coming(50), :blowing)) is some(flying)
    and sagging > flying + 5
}

test "the streaks come from upwind, and don't pass the walker before the gust does" {
  side = each(Side.all)
  var picture = Picture.new(80, 19, :painted)
  for ticks_left in 1..=50 {
    signal = Signal { side, strength: 3, phase: :coming(ticks_left) }
    draw_streaks(edit picture, signal, F64(50 - ticks_left) / 25.0)
  }

  streaks = pixels_where(picture, color => color != black)
  expect streaks.size > 0 and streaks.all(((x, _)) => (x - 40) * side.sign <= 1)
}

test "on the smallest screen, every flag tapers from three pixels or more to a point" {
  (side, phase) = (each(Side.all), each(gust.Phase.coming(50), :blowing, :easing))
  signal = Signal { side, strength: each(1..=3), phase }
  ahead = each(0.0, 2.5, 7.9)
  for tick in 0..25 {
    var picture = empty_picture((60, 18), :silhouettes)
    draw_flag(edit picture, Camera.new(picture), 0.0, ahead, signal, F64(tick) / 25.0)
    cloth = pixels_in(picture, white)
    heights = List
      .filled_by(20, out => cloth.count(((x, _)) => x == 30 + side.sign * (out + 1)))
      .filter(height => height > 0)
    expect heights.size >= 4 and heights[0] >= 3 and heights.last() == 1
  }
}
