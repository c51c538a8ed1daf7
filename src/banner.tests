import ./expert { cross_for, fall_at }
import ./players { attempt_of, crossing_of, waiting_on_rope, walk_to_the_end }
import ./sitting { Sitting, heading_of, ropes_on, up }
import ./wind { average_push }

test "the title says to wait for BRACE, and not to set off in a gust of 3" {
  var sitting = Sitting.new(size: (60, 18))
  screen = sitting.play("").text()
  expect screen.contains("Flags up? Wait for BRACE, and tap back at RELEASE.")
  expect screen.contains("Don't set off in a gust of 3.")
}

test "the far platform shows the points, and leads to the next rope" {
  var sitting = Sitting.new()
  walk_to_the_end(edit sitting.game, is_steady: true)
  expect sitting.play("").text().contains("ACROSS! {sitting.game.logbook.score()} points")
  expect sitting.play(" ").text().contains("CROSSING 2  0/25 m")
}

test "the eighth platform celebrates, promises no further rope, and leads to the board" {
  var sitting = Sitting.new()
  for _ in 0..8 {
    expect not sitting.render().text().contains("BRAVO")
    sitting.game.press(:go_on)
    walk_to_the_end(edit sitting.game, is_steady: true)
  }

  screen = sitting.play("").text()
  expect screen.contains("CROSSING 8") and screen.contains("BRAVO")
  expect screen.contains("Press Space for the board") and not screen.contains("longer")
  expect ropes_on(sitting.play(" "))[7].starts_with("> 8 55 m")
}

test "the player is promised a windier rope just when the next one has more wind" {
  var game = waiting_on_rope(1)
  for _ in 0..8 {
    walk_to_the_end(edit game, is_steady: true)
    var frame = Frame.new((80, 4))
    draw(edit frame, 0, game, attempt_of(game))
    crossed = average_push(crossing_of(game).rope)
    game.press(:go_on)
    is_windier = game.stage is :rope(next) and average_push(next.crossing.rope) > crossed
    expect frame.text().contains("windier") == is_windier
  }
}

test "the banner names each crossing's medal, and a first or higher score is a NEW BEST" {
  var sitting = Sitting.new(Game.new(1), (60, 18))
  for (points, award) in [
    (479, "BRONZE NEW BEST"),
    (480, "SILVER NEW BEST"),
    (539, "SILVER NEW BEST"),
    (540, "GOLD NEW BEST"),
    (540, "GOLD"),
    (500, "SILVER"),
  ] {
    _ = sitting.play("b{up}\r")
    cross_for(points, edit sitting.game)
    expect heading_of(sitting.play("")) == "ACROSS! {points} points {award}"
  }

  board = sitting.play("b")
  expect ropes_on(board)[0] == "1 20 m 540 GOLD" and board.text().contains("SCORE 540")
}

test "gold on the eighth rope takes 1485" {
  (points, medal) = each((1485, "GOLD"), (1484, "SILVER"))
  var sitting = Sitting.new(waiting_on_rope(8), (60, 18))
  cross_for(points, edit sitting.game)
  expect heading_of(sitting.play("")) == "ACROSS! {points} points {medal} NEW BEST"
  expect ropes_on(sitting.play(" "))[7] == "> 8 55 m {points} {medal}"
}

test "a pause that comes before the walker's first tick is still the wait to step out" {
  (keys, heading) =
    each(("b ", "TIGHTROPE IN THE WIND"), ("r", "TIGHTROPE IN THE WIND"), ("g", "BACK AT 10 m"))
  var sitting = Sitting.new(waiting_on_rope(1, seed: 7))
  fall_at(13, edit sitting.game)
  expect heading_of(sitting.play("{keys}sp")) == heading
  expect heading_of(sitting.play("pp")) == heading
  expect heading_of(sitting.play("p", 80ms)) == ""
  expect heading_of(sitting.play("p")) == "PAUSED"
}

test "README.md's first crossing ends as it shows" {
  var sitting = Sitting.new(Game.new(7), (60, 18), :silhouettes)
  _ = sitting.play("\r{up}")
  for _ in 0..110 { _ = sitting.play("") }
  expect sitting.render().text().lines()[2..5].map(row => "{row.trim()}") == [
    "YOU FELL at 3 of 20 m",
    "Press G to go back to 0 m and practice",
    "Press R to try again, or B for the board",
  ]
}
