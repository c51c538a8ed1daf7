// Going back with G, as the player meets it. crossing.tests checks which moment it leads to.
import ./expert { fall_at, stand_upright_until, walk_upright_to }
import ./game { Game }
import ./logbook { Logbook }
import ./players { attempt_of, crossing_of, is_on_rope, practicing, waiting_on_rope }
import ./sitting { Sitting, ropes_on, up }

// The game on the smallest screen, just after a fall at this meter.
fn fallen_at(meters: Int, take game: Game) -> Sitting {
  var sitting = Sitting.new(game, (60, 18), :silhouettes)
  fall_at(meters, edit sitting.game)
  sitting
}

// Walks on in a copy of the game, and returns the gusts that the flags lift for, each with the
// meter at which they do.
fn Sitting.next_lifts(self, count: Int) -> List<(Text, Int)> {
  var game = copy @game, lifts = List<(Text, Int)>()
  while lifts.size < count and is_on_rope(game) {
    walk_upright_to(crossing_of(game).walker.walked + 1, edit game)
    if crossing_of(game).wind.flags() is some(flags) and flags.phase == :coming(50) {
      lifts.push(("{flags.side} {flags.strength}", crossing_of(game).walker.walked / 30))
    }
  }

  lifts
}

fn Sitting.next_gusts(self, count: Int) -> Text {
  @next_lifts(count).map(((gust, _)) => gust).join(", ")
}

// Steps out, and returns the ticks that go by until the wind row shows a gust.
fn Sitting.ticks_of_calm(edit self) -> Int {
  start = crossing_of(@game).ticks
  while not @render().text().contains("GUST") {
    walk_upright_to(crossing_of(@game).walker.walked + 1, edit @game)
  }

  crossing_of(@game).ticks - start
}

test "after a fall at 17 m, G stands the walker at 15 m to wait for a key" {
  var sitting = fallen_at(17, practicing(8, seed: 7))
  fall = sitting.play("").text()
  expect fall.contains(" YOU FELL at 17 of 55 m\n")
  expect fall.contains(" Press G to go back to 15 m and practice\n")
  expect fall.contains(" Press R to try again, or B for the board\n")

  screen = sitting.play(each("g", "G")).text()
  rows = screen.lines().map(row => "{row.trim()}")
  expect rows[0] == "CROSSING 8  15/55 m      PRACTICE         FALLS 0  SCORE 0"
    and rows[1] == "calm"
  expect rows[2].contains("BACK AT 15 m") and rows[3].contains("Press ↑ to step out")
  expect rows[15].ends_with(" 0.0°")
  expect rows[16] == "POLE  · · · · · · · ◆ · · · · · · ·  ARMS ■■■■■"
  for held in ["", "g", "g"] { expect sitting.play(held, 5s).text() == screen }

  expect sitting.next_gusts(3) == "left 3, right 3, right 3"
  expect sitting.ticks_of_calm() == 36
}

test "G goes back as often as it's asked, and a mark that's reached afterward counts" {
  var sitting = fallen_at(17, practicing(8, seed: 7))
  _ = sitting.play("g")
  fall_at(19, edit sitting.game)
  expect sitting.play("g").text().contains("15/55 m")
  expect sitting.next_gusts(3) == "left 3, right 3, right 3"

  fall_at(37, edit sitting.game)
  expect sitting.play("").text().contains("go back to 35 m")
  expect sitting.play("g").text().contains("35/55 m") and sitting.next_gusts(2) == "left 3, left 3"
}

test "after a fall at 54 m, G brings back the gust that threw the walker, in the same place" {
  var sitting = fallen_at(54, practicing(8, seed: 234))
  fall = sitting.play("").text()
  screen = sitting.play("g").text()
  expect sitting.next_lifts(3) == [("left 3", 45), ("right 3", 51)]
  expect fall.contains("Press G to go back to 45 m") and screen.contains("BACK AT 45 m")
  expect screen.contains("45/55 m") and screen.lines()[1].trim() == "calm"
}

test "from a mark with the flags up, G returns to one calm place until another mark is reached" {
  var sitting = fallen_at(22, practicing(8, seed: 7))
  screen = sitting.play("g").text()
  expect screen.contains("16/55 m") and screen.lines()[1].trim() == "calm"

  fall_at(18, edit sitting.game)
  expect sitting.play("g").text() == screen

  // The second lifts at 22.97 m.
  expect sitting.next_lifts(3) == [("left 3", 16), ("right 3", 22), ("right 3", 29)]

  fall_at(37, edit sitting.game)
  expect sitting.play("g").text().contains("35/55 m")
}

test "a mark that's reached again counts afresh" {
  var sitting = fallen_at(8, waiting_on_rope(1, seed: 7))
  expect sitting.play("g").text().contains("BACK AT 2 m")

  // Waiting out the gust at 4 m brings the walker to the mark in calm.
  walk_upright_to(120, edit sitting.game)
  stand_upright_until(edit sitting.game, wind => wind.flags() is none)
  fall_at(7, edit sitting.game)
  expect sitting.play("g").text().contains("BACK AT 5 m")
}

test "going back to before a mark takes the time and poise back too" {
  var sitting = fallen_at(8, waiting_on_rope(1, seed: 7))
  expect sitting.play("g").text().contains("2/20 m       PRACTICE")
  walk_upright_to(600, edit sitting.game)
  expect sitting.play("").text().contains(" ACROSS! 560 points   PRACTICE\n")
  expect sitting.game.logbook == Logbook.new() and not sitting.game.is_unsaved
}

test "a walker who stood until the flags lifted goes back to just before, for the whole warning" {
  var sitting = Sitting.new(waiting_on_rope(1, seed: 7))
  stand_upright_until(edit sitting.game, wind => wind.flags()?.phase == :coming(30))
  fall_at(8, edit sitting.game)
  screen = sitting.play("g").text()
  expect screen.contains(" 0/20 m") and screen.lines()[1].trim() == "calm"
  expect sitting.play(up, 80ms).text().lines()[1].trim() == "< GUST 1 in 2.0 s <"
}

test "going back from full speed is practice, which keeps the fall and records nothing" {
  var sitting = fallen_at(13, waiting_on_rope(1, seed: 7))
  expect sitting.play("").text().contains("FALLS 1")
  expect sitting.play("g").text().lines()[0].trim()
    == "CROSSING 1  10/20 m      PRACTICE         FALLS 1  SCORE 0"

  walk_upright_to(600, edit sitting.game)
  expect sitting.play("").text().contains(" ACROSS! 560 points   PRACTICE\n")
  board = sitting.play("b")
  expect ropes_on(board)[..2] == ["> 1 20 m open", "2 25 m locked"]
  expect board.text().contains("FALLS 1  SCORE 0") and not sitting.game.is_unsaved
}

test "two meters take 4.8 s after going back from full speed" {
  var sitting = fallen_at(13, waiting_on_rope(1, seed: 7))
  expect sitting.play("g").text().contains("BACK AT 10 m")
  expect sitting.time_two_meters() == 4800ms
}

test "G from before 5 m goes back to the start, and R then has the second try's wind" {
  var sitting = fallen_at(4, waiting_on_rope(3, seed: 7))
  expect sitting.play("g").text().contains("0/30 m       PRACTICE")
  expect sitting.next_gusts(2) == "left 1, right 2" and sitting.ticks_of_calm() == 75

  fall_at(9, edit sitting.game)
  expect sitting.play("r", 0ms).text().contains("0/30 m       PRACTICE      FALLS 1")
  expect attempt_of(sitting.game).is_running() and sitting.next_gusts(3) == "left 1, left 1, left 2"
}

test "G does nothing on the board, before stepping out, under way, in a pause or on the platform" {
  keys = each("", " ", " w", " wp")
  is_across = keys == " w" and each(false, true)
  var pressed = Sitting.new(Game.new(7)), left_alone = Sitting.new(Game.new(7))
  _ = pressed.play(keys)
  _ = left_alone.play(keys)
  if is_across {
    walk_upright_to(600, edit pressed.game)
    walk_upright_to(600, edit left_alone.game)
  }

  expect pressed.play("gG").text() == left_alone.play("").text()
  if left_alone.game.stage is :rope(attempt) {
    expect attempt_of(pressed.game).state == attempt.state
  }
}

test "a pause after going back is an ordinary pause, even at the next mark" {
  var sitting = fallen_at(13, waiting_on_rope(1, seed: 7))
  _ = sitting.play("g")
  walk_upright_to(each(301, 450), edit sitting.game)
  expect sitting.play("p").text().contains("PAUSED")
}

test "B from a mark selects the rope that was practiced, and after a real crossing the next" {
  var sitting = fallen_at(17, practicing(8, seed: 7))
  expect ropes_on(sitting.play("gb"))[7] == "> 8 55 m locked"

  _ = sitting.play("{up.repeat(7)} ")
  walk_upright_to(600, edit sitting.game)
  expect ropes_on(sitting.play("b"))[1] == "> 2 25 m open"
}
