import ./picture { Look }
import ./players { crossing_of, waiting_on_rope, walk_to_the_end }
import ./sitting { Sitting, down, left, right, up }

test "arrows and letters of either case slide the pole, walk and stand" {
  (go_left, go_right, walk, stand) =
    each((left, right, up, down), ("a", "d", "w", "s"), ("A", "D", "W", "S"))
  var sitting = Sitting.new()
  _ = sitting.play("{go_right}{go_right}{go_right}{go_left}{walk}")
  expect crossing_of(sitting.game).walker.pole.aim == 2
    and crossing_of(sitting.game).walker.is_walking
  _ = sitting.play(stand)
  expect not crossing_of(sitting.game).walker.is_walking
}

test "the title waits for a key, and P pauses" {
  var sitting = Sitting.new()
  expect sitting.play("", 5s).text().contains("TIGHTROPE IN THE WIND")
  expect not sitting.play(up).text().contains("TIGHTROPE")
  expect sitting.play("p").text().contains("PAUSED") and crossing_of(sitting.game).ticks == 1
}

test "one key retries after a fall" {
  var sitting = Sitting.new()
  walk_to_the_end(edit sitting.game, is_steady: false)
  expect sitting.play(left).text().contains("YOU FELL")
  screen = sitting.play(each("r", "R", " ", "\r")).text()
  expect not screen.contains("YOU FELL")
    and screen.contains("0/20 m")
    and screen.contains("FALLS 1")
}

test "taps don't slide the pole while the screen is too small to show it" {
  var sitting = Sitting.new()
  _ = sitting.play(down)
  sitting.session.resize((50, 20))
  _ = sitting.play("")
  _ = sitting.play(left.repeat(7))
  expect crossing_of(sitting.game).walker.pole.aim == 0
}

const all_keys: List<Text> = [left, right, up, down, "\r", "\t"]
  + "adwsprgbtq ADWSPRGBTQ".char_list().map(letter => "{letter}")

test "any keys can be played on a screen of any size" (columns: u8, rows: u8, choices: List<u8>) {
  size = (Int(columns % 100), Int(rows % 40))
  var sitting = Sitting.new(each(Game.new(1), waiting_on_rope(1)), size, each(Look.all))
  for choice in choices.first_items(8) {
    expect sitting.play(all_keys[choice % all_keys.size]).columns == columns % 100
  }
}
