// Practice, as the player meets it.
import ./crossing { Move }
import ./game { Game }
import ./players { crossing_of, logbook_with, practicing, waiting_on_rope, walk_to_the_end }
import ./rope { Rope }
import ./sitting { Sitting, down, heading_of, ropes_on, up }

test "T practices a locked rope, and the walker waits to step out" {
  var sitting = Sitting.new(Game.new(1), (60, 18))
  screen = sitting.play("{down}\r{each("t", "T")}", 5s).text()
  expect screen.lines()[0].trim() == "CROSSING 2  0/25 m       PRACTICE         FALLS 0  SCORE 0"
  expect screen.contains("Press ↑ to step out") and crossing_of(sitting.game).ticks == 0
}

test "two meters take 4.8 s in practice and 2.4 s otherwise, with or without a key held" {
  (start, expected) = each(("t", 4800ms), (" ", 2400ms), ("tb ", 2400ms))
  var sitting = Sitting.new(Game.new(1), (60, 18), :silhouettes)
  _ = sitting.play(start)
  expect sitting.time_two_meters(held: each("", up, "t")) == expected
}

test "practice is marked throughout, stays on for a retry, and records nothing" {
  rope: Rope = each(1, 8)
  var sitting = Sitting.new(Game.new(1), (60, 18))
  untouched = sitting.play(down.repeat(rope - 1)).text()
  sitting.game = practicing(rope)
  walk_to_the_end(edit sitting.game, is_steady: false)
  for keys in ["", "r", "p"] {
    expect sitting.play(keys).text().lines()[0].contains("PRACTICE")
  }

  walk_to_the_end(edit sitting.game, is_steady: true)
  platform = sitting.play("")
  expect heading_of(platform)
    == "ACROSS! {crossing_of(sitting.game).points().total()} points PRACTICE"
  expect not platform.text().contains("BRAVO") and not platform.text().contains("longer")
  expect sitting.play(" ").text() == untouched
}

test "B from practice selects the rope just practiced, whether it's locked or long since open" {
  (keys, selected) = each((down, "> 4 35 m locked"), (up, "> 2 25 m 650 SILVER"))
  var sitting = Sitting.new(Game.new(1, logbook_with([550, 650])))
  _ = sitting.play("{keys}t")
  if each(true, false) {
    walk_to_the_end(edit sitting.game, is_steady: each(true, false))
  }

  expect ropes_on(sitting.play("b")).has(selected)
}

test "the same taps give the same lean in practice, on a first try and on retries" (
  seed: u64,
  rope: Rope,
  taps: List<(Move, u8)>,
) {
  var games = [waiting_on_rope(rope, seed), practicing(rope, seed)]
  for (move, ticks) in taps.first_items(20) {
    for edit game in games {
      game.press(:go_on)
      game.press(:move(move))
    }

    for _ in 0..ticks % 30 {
      for edit game in games { game.tick() }
      expect crossing_of(games[0]).walker == crossing_of(games[1]).walker
    }
  }
}
