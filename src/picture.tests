fn Picture.lines(self) -> List<Text> {
  var frame = Frame.new((@width, @height / 2))
  @show(edit frame, 0)
  frame.text().lines().map(line => "{line.trim_end()}")
}

test "two pixels share a cell" {
  var picture = Picture.new(4, 2, :silhouettes)
  picture.box(Point { x: 0.0, y: 1.0 }, Point { x: 2.0, y: 3.0 }, ink)
  picture.stroke(Point { x: 3.5, y: 0.0 }, Point { x: 3.5, y: 4.0 }, 0.1, ink)
  expect picture.lines() == ["▄▄ █", "▀▀ █"]
}

test "an edge that falls inside a pixel shades it in proportion" {
  var picture = Picture.new(3, 1, :painted)
  picture.box(Point { x: 0.0, y: 0.0 }, Point { x: 1.25, y: 2.0 }, rgb(0xc80000))
  expect [0, 1, 2].map(x => picture.at(x, 0).red) == [200, 50, 0]
}

test "a shape anywhere is clipped to the picture" (from: Point, to: Point, radius: F64) {
  var picture = Picture.new(5, 2, each(Look.all))
  picture.stroke(from, to, radius, ink)
  picture.box(from, to, ink)
  expect picture.pixels.size == 20
}
