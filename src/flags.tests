import ./game { Game }
import ./pixels { pixels_in }
import ./players { steady_move }
import ./steady { SteadyPlayer }
import ./walker { Side }

// Returns how many pixels a near flag reaches to the left of its staff, and to the right.
fn reach_of(signal: Signal?) -> (Int, Int) {
  var picture = Picture.new(80, 19, :silhouettes), left = 0, right = 0
  draw_flag(edit picture, Camera.new(picture), 0.0, 2.5, signal, 0.0)
  for (x, _) in pixels_in(picture, rgb(0xffffff)) {
    (left, right) = (max(left, 40 - x), max(right, x - 40))
  }

  (left, right)
}

test "a flag points downwind, and is longer in a stronger gust" {
  side = each(Side.all)
  phase = each(gust.Phase.coming(50), :blowing, :easing)
  var shorter = 1
  for strength in 1..=5 {
    (left, right) = reach_of(Signal { side, strength, phase })
    (downwind, upwind) = if side is :left { (left, right) } else { (right, left) }
    expect upwind <= 1 and downwind > shorter
    shorter = downwind
  }
}

test "in calm air a flag hangs" { expect reach_of(none) == (0, 0) }

test "a flag in the gust's color is in view from one end of the rope to the other" {
  var game = Game.new(each(1, 2)), player = SteadyPlayer.new()
  game.press(:move(:walk))
  while game.is_on_rope() {
    if game.crossing.wind.flags() is some(signal) and game.crossing.ticks % 5 == 0 {
      var picture = Picture.new(80, 19, :painted)
      draw(edit picture, Camera.new(picture), game.crossing, 0.0)
      expect pixels_in(picture, strength_color(signal.strength)).size > 0
    }

    if steady_move(edit player, game.crossing) is some(move) { game.press(:move(move)) }
    game.tick()
  }
}
