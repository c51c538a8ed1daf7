// When time moves, and when it doesn't.
import ./players { crossing_of }
import ./sitting { Sitting, left, up }

test "holding a key down doesn't speed up the game or the walk" {
  held = each(up, left, "r")
  var sitting = Sitting.new()
  _ = sitting.play(up)
  for _ in 1..100 { _ = sitting.play(held.repeat(3), 10ms) }
  expect crossing_of(sitting.game).ticks == 25 and crossing_of(sitting.game).walker.walked == 25
}

test "beats that the timer missed aren't made up" {
  var sitting = Sitting.new()
  _ = sitting.play(up, 1m)
  expect crossing_of(sitting.game).ticks == 1
}

test "the game doesn't run while the screen is too small to show it" {
  var sitting = Sitting.new()
  _ = sitting.play(up)
  sitting.session.resize(each((59, 24), (80, 17)))
  for _ in 0..5 { expect sitting.play(up).text().contains("at least 60 by 18") }

  sitting.session.resize((60, 18))
  expect sitting.play("").text().contains("PAUSED") and crossing_of(sitting.game).ticks == 1
}
