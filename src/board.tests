import ./players { crossing_of, logbook_with, walk_to_the_end }
import ./sitting { Sitting, down, left, ropes_on, up }

test "a new board fits the smallest screen, with the first rope selected and the rest locked" {
  var sitting = Sitting.new(Game.new(1), (60, 18))
  screen = sitting.play("", 5s).text()
  expect screen.lines().map(row => "{row.trim_end()}").filter(row => row != "") == [
    " TIGHTROPE IN THE WIND                     FALLS 0  SCORE 0",
    "       ROPE  LENGTH                        BEST  MEDAL",
    "     > 1     20 m  ├──────┤                open",
    "       2     25 m  ├────────┤              locked",
    "       3     30 m  ├──────────┤            locked",
    "       4     35 m  ├────────────┤          locked",
    "       5     40 m  ├──────────────┤        locked",
    "       6     45 m  ├────────────────┤      locked",
    "       7     50 m  ├──────────────────┤    locked",
    "       8     55 m  ├────────────────────┤  locked",
    "        ↑↓ select   Enter cross   T practice   Q quit",
  ]
}

test "the board shows each best and its medal, and starts at the highest open rope" {
  var sitting = Sitting.new(Game.new(1, logbook_with([550, 650, 700])))
  board = sitting.play("")
  expect ropes_on(board)[..5] == [
    "1 20 m 550 GOLD", "2 25 m 650 SILVER", "3 30 m 700 BRONZE", "> 4 35 m open", "5 40 m locked",
  ]
  expect board.text().contains("SCORE 1900")
}

test "the selection doesn't wrap, and a locked rope can't be taken" {
  var sitting = Sitting.new(Game.new(1))
  expect ropes_on(sitting.play(up))[0] == "> 1 20 m open"
  expect ropes_on(sitting.play("{down}\r "))[1] == "> 2 25 m locked"
  expect ropes_on(sitting.play(down.repeat(9)))[7] == "> 8 55 m locked"
  expect ropes_on(sitting.play("{up}brp{left}"))[6] == "> 7 50 m locked"
}

test "Enter or Space takes an open rope, and the walker waits to step out" {
  var sitting = Sitting.new(Game.new(1, logbook_with([550, 650])))
  screen = sitting.play("{up}{each("\r", " ")}", 5s).text()
  expect screen.contains("CROSSING 2  0/25 m") and screen.contains("Press ↑ to step out")
  expect crossing_of(sitting.game).ticks == 0
}

test "B does nothing under way, and from a wait or a pause it leaves with nothing recorded" {
  var sitting = Sitting.new(Game.new(1))
  board = sitting.play("").text()
  expect sitting.play(" b").text() == board

  _ = sitting.play(" {up}")
  expect sitting.play("b").text().contains("LEAN") and crossing_of(sitting.game).ticks == 2
  expect sitting.play("pB").text() == board
}

test "B leaves a crossing that has ended" {
  (is_steady, second_rope) = each((true, "> 2 25 m open"), (false, "2 25 m locked"))
  var sitting = Sitting.new()
  walk_to_the_end(edit sitting.game, is_steady)
  expect ropes_on(sitting.play("b"))[1] == second_rope
}

test "B from full speed selects the highest open rope" {
  var sitting = Sitting.new(Game.new(1, logbook_with([550, 650])))
  expect ropes_on(sitting.play("{up}{up} b"))[2] == "> 3 30 m open"
}

test "the board says how to open a locked rope, while that one is selected" {
  var sitting = Sitting.new(Game.new(7), (60, 18))
  expect sitting.play(down.repeat(2))
    .text()
    .contains("Cross rope 2 to open it, or press T to practice")
  expect not sitting.play(up.repeat(2)).text().contains("to open it")
}
