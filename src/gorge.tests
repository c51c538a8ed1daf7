import ./flags { strength_color }
import ./pixels { pixels_in }
import ./players { crossing_of, waiting_on_rope, walk_to_the_end }

fn pixels_of(color: Rgb, crossing: Crossing) -> Int {
  var picture = Picture.new(80, 19, :painted)
  draw(edit picture, Camera.new(picture), crossing)
  pixels_in(picture, color).size
}

test "the walker starts high over the river, and ends on the far platform" {
  var game = waiting_on_rope(1)
  start = copy crossing_of(game)
  walk_to_the_end(edit game, is_steady: true)
  expect start.meters_ahead() == 20.0 and crossing_of(game).meters_ahead() == 0.0
  expect pixels_of(river, start) > 0 and pixels_of(river, crossing_of(game)) == 0
  expect pixels_of(planks, crossing_of(game)) > pixels_of(planks, start)
}

test "with 256 colors, a green flag is twice as green as any of the land behind it" {
  for tenths in -10..100 {
    land = cliff_color(:poster, F64(tenths) / 10.0, 0.0, 6.3)
    expect strength_color(1).green > 2 * Int(land.green)
  }
}
