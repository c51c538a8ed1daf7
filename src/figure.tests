import ./crossing
import ./flags { strength_color }
import ./game { Game }
import ./picture { Look }
import ./pixels { black, empty_picture, picture_on_screen, pixels_in, white }
import ./players { attempt_of, crossing_of, is_on_rope, waiting_on_rope, walk_to_the_end }
import ./walker { Side }

// Measures the angle from the feet to the middle of the head, in degrees, by looking at pixels.
fn lean_in(picture: Picture) -> F64 {
  camera = Camera.new(picture)
  var right = 0.0, up = 0.0
  for (x, y) in pixels_in(picture, hair) {
    right += F64(x) + 0.5 - camera.feet.x
    up += camera.feet.y - F64(y) - 0.5
  }

  right.atan2(up).to_degrees()
}

fn drawn_lean(walker: Walker, columns: Size, rows: Size) -> F64 {
  var picture = Picture.new(columns, rows, :painted)
  draw_body(edit picture, pose_on_rope(Camera.new(picture), walker), walker, 1.15)
  lean_in(picture)
}

test "the body is drawn at the true lean" {
  degrees = each(-29, -17, -6, -1, 0, 2, 11, 29)
  walker = Walker.new(degrees * degree)
  expect (drawn_lean(walker, 80, 19) - F64(degrees)).abs() < 1.5
  expect (drawn_lean(walker, 200, 55) - F64(degrees)).abs() < 0.5
}

// Every third tick on the way from upright to a fall toward `side`.
fn toppling(side: Side, move: crossing.Move) -> List<Game> {
  var game = waiting_on_rope(1), moments = List<Game>()
  game.press(:move(move))
  game.press(:move(:slide(side)))
  while is_on_rope(game) {
    if crossing_of(game).ticks % 3 == 0 { moments.push(game) }
    game.tick()
  }

  expect crossing_of(game).walker.lean.sign() == side.sign
  moments
}

test "in a whole frame, the body is at the true lean all the way to a fall" {
  (size, tolerance) = each(((80, 24), 1.5), ((60, 60), 2.0), ((200, 60), 0.5))
  for game in toppling(each(Side.all), each(crossing.Move.walk, :stand)) {
    true_lean = F64(crossing_of(game).walker.lean) / F64(degree)
    expect (lean_in(picture_on_screen(game, size, :painted)) - true_lean).abs() < tolerance
  }
}

test "in a whole frame, the silhouette is where the painted walker is, and nowhere else" {
  size = each((60, 18), (80, 24))
  for game in toppling(each(Side.all), :walk) {
    painted = picture_on_screen(game, size, :painted)
    silhouettes = picture_on_screen(game, size, :silhouettes)
    body = pixels_in(painted, shirt) + pixels_in(painted, hair) + pixels_in(painted, trousers)
    expect body.size > 0 and body.all(((x, y)) => silhouettes.at(x, y) == white)

    var alone = empty_picture(size, :painted), shadow = empty_picture(size, :silhouettes)
    draw(edit alone, Camera.new(alone), attempt_of(game))
    draw(edit shadow, Camera.new(shadow), attempt_of(game))
    expect pixels_in(shadow, white).all(((x, y)) => alone.at(x, y) != black)
  }
}

test "the pole is drawn where it is, and not where it has been sent" {
  var walker = Walker.new()
  var before = Picture.new(80, 19, :painted)
  var after = Picture.new(80, 19, :painted)
  pose = pose_on_rope(Camera.new(before), walker)
  draw_body(edit before, pose, walker, 1.15)
  walker.slide_pole(:left)
  draw_body(edit after, pose, walker, 1.15)
  expect after == before

  for _ in 0..10 { walker.tick(0) }
  draw_body(edit after, pose, walker, 1.15)
  expect after != before
}

test "a walker who falls is gone in three seconds" {
  var game = waiting_on_rope(1), picture = Picture.new(80, 19, each(Look.all))
  walk_to_the_end(edit game, is_steady: false)
  for _ in 0..3 * ticks_per_second { game.tick() }
  empty = copy picture
  draw(edit picture, Camera.new(picture), attempt_of(game))
  expect picture == empty
}

test "the pole is drawn on the side that it was slid to" {
  side = each(Side.all)
  var game = waiting_on_rope(1)
  for _ in 0..3 { game.press(:move(:slide(side))) }
  for _ in 0..15 { game.tick() }
  from_rope =
    pixels_in(picture_on_screen(game, (200, 60), :painted), steel).map(((x, _)) => x - 100).sorted()
  expect (from_rope[0] + from_rope[from_rope.size - 1]) * side.sign > 10
}

test "a walker who falls keeps turning the same way" {
  side = each(Side.all)
  var game = waiting_on_rope(1)
  game.press(:move(:slide(side)))
  while is_on_rope(game) { game.tick() }
  for _ in 0..5 { game.tick() }
  expect lean_in(picture_on_screen(game, (200, 60), :painted)) * F64(side.sign) > 45.0
}

test "the pole's color is far from every flag's" {
  flag = strength_color(each(1..=3))
  gaps = [Int(steel.red) - flag.red, Int(steel.green) - flag.green, Int(steel.blue) - flag.blue]
  expect gaps.any(gap => gap.abs() > 100)
}
