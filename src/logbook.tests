test "an empty logbook has only the first rope open" {
  logbook = Logbook.new()
  rope: Rope = each(1..=8)
  expect logbook.best(rope) is none and logbook.is_open(rope) == (rope == 1)
  expect logbook.highest_open() == 1 and logbook.score() == 0
}

test "only a first or a higher score is a new best" {
  var logbook = Logbook.new()
  for (points, is_new) in [(479, true), (540, true), (540, false), (500, false)] {
    expect logbook.record(1, u16(points)) == is_new
  }

  expect logbook.best(1) == 540 and logbook.score() == 540
}

test "crossing a rope opens the next, as far as the eighth, and adds to the score" {
  var logbook = Logbook.new()
  for rope in 1..=8 {
    expect logbook.record(rope, 600)
    expect logbook.highest_open() == min(rope + 1, 8) and logbook.score() == 600 * rope
  }
}

test "silver takes 24 points a meter, and gold 27" {
  medals: List<Medal> = [:bronze, :silver, :silver, :gold]
  expect [479, 480, 539, 540].map(points => medal_for(1, points)) == medals
  expect [1319, 1320, 1484, 1485].map(points => medal_for(8, points)) == medals
}
