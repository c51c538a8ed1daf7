import ./picture { Look }
import ./pixels { pixels_in }
import ./players { walk_to_the_end }

// Measures the angle from the feet to the middle of the head, in degrees, by looking at pixels.
fn drawn_lean(walker: Walker, columns: Size, rows: Size) -> F64 {
  var picture = Picture.new(columns, rows, :painted)
  camera = Camera.new(picture)
  draw_body(edit picture, pose_on_rope(camera, walker), walker, 1.15)

  var right = 0.0, up = 0.0
  for (x, y) in pixels_in(picture, hair) {
    right += F64(x) + 0.5 - camera.feet.x
    up += camera.feet.y - F64(y) - 0.5
  }

  right.atan2(up).to_degrees()
}

test "the body is drawn at the true lean" {
  degrees = each(-29, -17, -6, -1, 0, 2, 11, 29)
  walker = Walker.new(degrees * degree)
  expect (drawn_lean(walker, 80, 19) - F64(degrees)).abs() < 1.5
  expect (drawn_lean(walker, 200, 55) - F64(degrees)).abs() < 0.5
}

test "the pole is drawn where it is, and not where it has been sent" {
  var walker = Walker.new()
  var before = Picture.new(80, 19, :painted)
  var after = Picture.new(80, 19, :painted)
  pose = pose_on_rope(Camera.new(before), walker)
  draw_body(edit before, pose, walker, 1.15)
  walker.slide_pole(:left)
  draw_body(edit after, pose, walker, 1.15)
  expect after == before

  for _ in 0..10 { walker.tick(0) }
  draw_body(edit after, pose, walker, 1.15)
  expect after != before
}

test "a walker who falls is gone in three seconds" {
  var game = Game.new(1), picture = Picture.new(80, 19, each(Look.all))
  walk_to_the_end(edit game, is_steady: false)
  for _ in 0..3 * ticks_per_second { game.tick() }
  empty = copy picture
  draw(edit picture, Camera.new(picture), game)
  expect picture == empty
}
