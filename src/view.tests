// A Session runs the view with no terminal.
import extra/tui { Frame }
import ./expert { cross_for, fall_at, stand_upright_until, walk_upright_to }
import ./gust { Phase, Signal, Strength }
import ./keyboard { KeyQueue }
import ./logbook { Rope }
import ./players { logbook_with, moments_of_play, practicing, waiting_on_rope, walk_to_the_end }
import ./steady { Sight, SteadyPlayer }
import ./walker { Side, degree, tick_time }

const left = "\x1b[D"
const right = "\x1b[C"
const up = "\x1b[A"
const down = "\x1b[B"

type Sitting { game: Game, session: ui.Session, queue: KeyQueue, look: Look = :painted }

fn Sitting.new(take game: Game = waiting_on_rope(1), size: (Int, Int) = (80, 24)) -> Sitting {
  var sitting = Sitting { game, session: ui.Session.new(size), queue: KeyQueue.new() }
  _ = sitting.render()
  sitting
}

fn Sitting.render(edit self) -> Frame {
  @session.render((edit provider) => with ui.View = edit provider {
    show(edit @game, @queue.take_keys(), @look, is_backed_up: false, save: _ => none)
  })
}

// Types the keys, lets that much time go by, and returns the screen.
fn Sitting.play(edit self, keys: Str, time: Duration = tick_time) -> Frame {
  _ = @queue.receive(keys, Clock.monotonic())
  _ = @render()
  @session.advance(time)
  @render()
}

test "arrows and letters of either case slide the pole, walk and stand" {
  (go_left, go_right, walk, stand) =
    each((left, right, up, down), ("a", "d", "w", "s"), ("A", "D", "W", "S"))
  var sitting = Sitting.new()
  _ = sitting.play("{go_right}{go_right}{go_right}{go_left}{walk}")
  expect sitting.game.crossing.walker.pole.aim == 2 and sitting.game.crossing.walker.is_walking
  _ = sitting.play(stand)
  expect not sitting.game.crossing.walker.is_walking
}

test "holding a key down doesn't speed up the game or the walk" {
  held = each(up, left, "r")
  var sitting = Sitting.new()
  _ = sitting.play(up)
  for _ in 1..100 { _ = sitting.play(held.repeat(3), 10ms) }
  expect sitting.game.crossing.ticks == 25 and sitting.game.crossing.walker.walked == 25
}

test "time that the player didn't see, as after Ctrl-Z, isn't made up" {
  var sitting = Sitting.new()
  _ = sitting.play(up, 1m)
  expect sitting.game.crossing.ticks == 1
}

test "the title waits for a key, and P pauses" {
  var sitting = Sitting.new()
  expect sitting.play("", 5s).text().contains("TIGHTROPE IN THE WIND")
  expect not sitting.play(up).text().contains("TIGHTROPE")
  expect sitting.play("p").text().contains("PAUSED") and sitting.game.crossing.ticks == 1
}

test "the title says to wait for BRACE, and not to set off in a gust of 3" {
  var sitting = Sitting.new(size: (60, 18))
  screen = sitting.play("").text()
  expect screen.contains("Flags up? Wait for BRACE, and tap back at RELEASE.")
  expect screen.contains("Don't set off in a gust of 3.")
}

test "one key retries after a fall" {
  var sitting = Sitting.new()
  walk_to_the_end(edit sitting.game, is_steady: false)
  expect sitting.play(left).text().contains("YOU FELL")
  screen = sitting.play(each("r", "R", " ", "\r")).text()
  expect not screen.contains("YOU FELL")
    and screen.contains("0/20 m")
    and screen.contains("FALLS 1")
}

test "the far platform shows the points, and leads to the next rope" {
  var sitting = Sitting.new()
  walk_to_the_end(edit sitting.game, is_steady: true)
  expect sitting.play("").text().contains("ACROSS! {sitting.game.logbook.score()} points")
  expect sitting.play(" ").text().contains("CROSSING 2  0/25 m")
}

test "the eighth platform celebrates, promises no further rope, and leads to the board" {
  var sitting = Sitting.new()
  for _ in 0..8 {
    expect not sitting.render().text().contains("BRAVO")
    sitting.game.press(:go_on)
    walk_to_the_end(edit sitting.game, is_steady: true)
  }

  screen = sitting.play("").text()
  expect screen.contains("CROSSING 8") and screen.contains("BRAVO")
  expect screen.contains("Press Space for the board") and not screen.contains("longer")
  expect ropes_on(sitting.play(" "))[7].starts_with("> 8 55 m")
}

test "the game doesn't run while the screen is too small to show it" {
  var sitting = Sitting.new()
  _ = sitting.play(up)
  sitting.session.resize(each((59, 24), (80, 17)))
  for _ in 0..5 { expect sitting.play(up).text().contains("at least 60 by 18") }

  sitting.session.resize((60, 18))
  expect sitting.play("").text().contains("PAUSED") and sitting.game.crossing.ticks == 1
}

test "taps don't slide the pole while the screen is too small to show it" {
  var sitting = Sitting.new()
  _ = sitting.play(down)
  sitting.session.resize((50, 20))
  _ = sitting.play("")
  _ = sitting.play(left.repeat(7))
  expect sitting.game.crossing.walker.pole.aim == 0
}

const all_keys: List<Text> = [left, right, up, down, "\r", "\t"]
  + "adwsprgbtq ADWSPRGBTQ".char_list().map(letter => "{letter}")

test "any keys can be played on a screen of any size" (columns: u8, rows: u8, choices: List<u8>) {
  var sitting =
    Sitting.new(each(Game.new(1), waiting_on_rope(1)), (Int(columns % 100), Int(rows % 40)))
  sitting.look = each(Look.all)
  for choice in choices.first_items(8) {
    expect sitting.play(all_keys[choice % all_keys.size]).columns == columns % 100
  }
}

// Reads the lean from its gauge: the size from the number, and the side from the needle.
fn read_lean(row: Str) -> Int {
  number = row.words().last() else panic("the lean gauge is missing")
  tenths = number.replace(".", "").trim_suffix("°").to_int() else panic("{number} isn't a lean")
  needle = row.char_list().find('█') else panic("the needle is missing")
  (needle - 40).sign() * tenths * degree / 10
}

// Reads a row such as "<< GUST 2 in 1.4 s <<".
fn read_flags(row: Str) -> Signal? {
  [arrows, "GUST", _, timing, rest, ..] = row.words().list() else return none
  phase: Phase = match timing {
    "in" => :coming((try rest.replace(".", "").to_int()) * ticks_per_second / 10)
    "blowing" => :blowing
    else => :easing
  }

  side: Side = if arrows.starts_with("<") { :left } else { :right }
  Signal { side, strength: Strength(arrows.size), phase }
}

test "in a whole frame, the wind row has the gust's direction and strength" {
  var sitting = Sitting.new(size: each((60, 18), (80, 24)))
  sitting.look = :silhouettes
  for moment in moments_of_play() {
    sitting.game = moment
    screen = sitting.render().text()
    (shown, truth) = (read_flags(screen.lines()[1]), moment.crossing.wind.flags())
    expect shown?.side == truth?.side and shown?.strength == truth?.strength
  }
}

test "a steady player gets across on what the screen shows, and every frame has the true lean" {
  set_time_limit(120s)
  var sitting = Sitting.new(size: (80, 18)), player = SteadyPlayer.new()
  sitting.look = :silhouettes
  for _ in 0..3 {
    walk_to_the_end(edit sitting.game, is_steady: true)
    sitting.game.press(:go_on)
  }

  var keys = "{up}", leans: List<Int> = [0, 0, 0, 0, 0]
  while sitting.game.is_on_rope() {
    screen = sitting.play(keys).text()
    rows = screen.lines()
    lean = read_lean(rows[15])
    expect (lean - sitting.game.crossing.walker.lean).abs() <= degree / 2

    drift = (lean - leans[leans.size - 5]) * ticks_per_second / 5
    leans.push(lean)
    keys = match player.watch(Sight { lean, drift, flags: read_flags(rows[1]) }) {
      some(:left) => left
      some(:right) => right
      none => ""
    }
  }

  expect sitting.game.crossing.level == 4 and sitting.game.crossing.outcome() == :across
}

// The board's row for each rope, without its padding or its drawing of the rope.
fn ropes_on(frame: Frame) -> List<Text> {
  screen = frame.text()
  rows = screen.lines().filter(row => row.contains("├"))
  rows.map(row => row.words().filter(word => not word.contains("├")).join(" "))
}

test "a new board fits the smallest screen, with the first rope selected and the rest locked" {
  var sitting = Sitting.new(Game.new(1), (60, 18))
  screen = sitting.play("", 5s).text()
  expect screen.lines().map(row => "{row.trim_end()}").filter(row => row != "") == [
    " TIGHTROPE IN THE WIND                     FALLS 0  SCORE 0",
    "       ROPE  LENGTH                        BEST  MEDAL",
    "     > 1     20 m  ├──────┤                open",
    "       2     25 m  ├────────┤              locked",
    "       3     30 m  ├──────────┤            locked",
    "       4     35 m  ├────────────┤          locked",
    "       5     40 m  ├──────────────┤        locked",
    "       6     45 m  ├────────────────┤      locked",
    "       7     50 m  ├──────────────────┤    locked",
    "       8     55 m  ├────────────────────┤  locked",
    "        ↑↓ select   Enter cross   T practice   Q quit",
  ]
}

test "the board shows each best and its medal, and starts at the highest open rope" {
  var sitting = Sitting.new(Game.new(1, logbook_with([550, 650, 700])))
  board = sitting.play("")
  expect ropes_on(board)[..5] == [
    "1 20 m 550 GOLD", "2 25 m 650 SILVER", "3 30 m 700 BRONZE", "> 4 35 m open", "5 40 m locked",
  ]
  expect board.text().contains("SCORE 1900")
}

test "the selection doesn't wrap, and a locked rope can't be taken" {
  var sitting = Sitting.new(Game.new(1))
  expect ropes_on(sitting.play(up))[0] == "> 1 20 m open"
  expect ropes_on(sitting.play("{down}\r "))[1] == "> 2 25 m locked"
  expect ropes_on(sitting.play(down.repeat(9)))[7] == "> 8 55 m locked"
  expect ropes_on(sitting.play("{up}brp{left}"))[6] == "> 7 50 m locked"
}

test "Enter or Space takes an open rope, and the walker waits to step out" {
  var sitting = Sitting.new(Game.new(1, logbook_with([550, 650])))
  screen = sitting.play("{up}{each("\r", " ")}", 5s).text()
  expect screen.contains("CROSSING 2  0/25 m") and screen.contains("Press ↑ to step out")
  expect sitting.game.crossing.ticks == 0
}

test "B does nothing under way, and from a wait or a pause it leaves with nothing recorded" {
  var sitting = Sitting.new(Game.new(1))
  board = sitting.play("").text()
  expect sitting.play(" b").text() == board

  _ = sitting.play(" {up}")
  expect sitting.play("b").text().contains("LEAN") and sitting.game.crossing.ticks == 2
  expect sitting.play("pB").text() == board
}

test "B leaves a crossing that has ended" {
  (is_steady, second_rope) = each((true, "> 2 25 m open"), (false, "2 25 m locked"))
  var sitting = Sitting.new()
  walk_to_the_end(edit sitting.game, is_steady)
  expect ropes_on(sitting.play("b"))[1] == second_rope
}

// The first line of the banner, which has to be drawn over scenery.
fn heading_of(frame: Frame) -> Text {
  frame.text().lines()[2].replace("▀", "").words().list().join(" ")
}

test "the banner names each crossing's medal, and a first or higher score is a NEW BEST" {
  var sitting = Sitting.new(Game.new(1), (60, 18))
  for (points, award) in [
    (479, "BRONZE NEW BEST"),
    (480, "SILVER NEW BEST"),
    (539, "SILVER NEW BEST"),
    (540, "GOLD NEW BEST"),
    (540, "GOLD"),
    (500, "SILVER"),
  ] {
    _ = sitting.play("b{up}\r")
    cross_for(points, edit sitting.game)
    expect heading_of(sitting.play("")) == "ACROSS! {points} points {award}"
  }

  board = sitting.play("b")
  expect ropes_on(board)[0] == "1 20 m 540 GOLD" and board.text().contains("SCORE 540")
}

test "gold on the eighth rope takes 1485" {
  (points, medal) = each((1485, "GOLD"), (1484, "SILVER"))
  var sitting = Sitting.new(waiting_on_rope(8), (60, 18))
  cross_for(points, edit sitting.game)
  expect heading_of(sitting.play("")) == "ACROSS! {points} points {medal} NEW BEST"
  expect ropes_on(sitting.play(" "))[7] == "> 8 55 m {points} {medal}"
}

test "T practices a locked rope, and the walker waits to step out" {
  var sitting = Sitting.new(Game.new(1), (60, 18))
  screen = sitting.play("{down}\r{each("t", "T")}", 5s).text()
  expect screen.lines()[0].trim() == "CROSSING 2  0/25 m       PRACTICE         FALLS 0  SCORE 0"
  expect screen.contains("Press ↑ to step out") and sitting.game.crossing.ticks == 0
}

test "two meters take 4.8 s in practice and 2.4 s otherwise, with or without a key held" {
  (start, expected) = each(("t", 4800ms), (" ", 2400ms), ("tb ", 2400ms))
  held = each("", up, "t")
  var sitting = Sitting.new(Game.new(1), (60, 18)), took = 0ms
  sitting.look = :silhouettes
  _ = sitting.play(start)
  _ = sitting.play(up, 0ms)
  while sitting.game.crossing.walker.walked < 60 {
    _ = sitting.play(held, 20ms)
    took += 20ms
    expect sitting.game.is_on_rope()
  }

  expect took == expected
}

test "practice is marked throughout, stays on for a retry, and records nothing" {
  rope: Rope = each(1, 8)
  var sitting = Sitting.new(Game.new(1), (60, 18))
  untouched = sitting.play(down.repeat(rope - 1)).text()
  sitting.game = practicing(rope)
  walk_to_the_end(edit sitting.game, is_steady: false)
  for keys in ["", "r", "p"] {
    expect sitting.play(keys).text().lines()[0].contains("PRACTICE")
  }

  walk_to_the_end(edit sitting.game, is_steady: true)
  platform = sitting.play("")
  expect heading_of(platform) == "ACROSS! {sitting.game.crossing.points().total()} points PRACTICE"
  expect not platform.text().contains("BRAVO") and not platform.text().contains("longer")
  expect sitting.play(" ").text() == untouched
}

test "B from practice selects the rope just practiced, whether it's locked or long since open" {
  (keys, selected) = each((down, "> 4 35 m locked"), (up, "> 2 25 m 650 SILVER"))
  var sitting = Sitting.new(Game.new(1, logbook_with([550, 650])))
  _ = sitting.play("{keys}t")
  if each(true, false) {
    walk_to_the_end(edit sitting.game, is_steady: each(true, false))
  }

  expect ropes_on(sitting.play("b")).has(selected)
}

test "B from full speed selects the highest open rope" {
  var sitting = Sitting.new(Game.new(1, logbook_with([550, 650])))
  expect ropes_on(sitting.play("{up}{up} b"))[2] == "> 3 30 m open"
}

test "with seed 7, the third rope's first gust says BRACE at 0.8 s and not at 0.9 s" {
  var sitting = Sitting.new(each(waiting_on_rope(3, seed: 7), practicing(3, seed: 7)), (60, 18))
  var rows = List<Text>()
  sitting.look = :silhouettes
  for _ in 0..110 {
    rows.push(sitting.play(down, sitting.game.mode.tick_time).text().lines()[1].trim())
  }

  rows.dedup()
  expect rows.find("< GUST 1 in 0.9 s <") is some(at)
    and rows[at + 1] == "< GUST 1 in 0.8 s <  BRACE →"
}

// The game on the smallest screen, just after a fall at this meter.
fn fallen_at(meters: Int, take game: Game) -> Sitting {
  var sitting = Sitting.new(game, (60, 18))
  sitting.look = :silhouettes
  fall_at(meters, edit sitting.game)
  sitting
}

// Walks on in a copy of the game, and returns the gusts that the flags lift for, each with the
// meter at which they do.
fn Sitting.next_lifts(self, count: Int) -> List<(Text, Int)> {
  var game = copy @game, lifts = List<(Text, Int)>()
  while lifts.size < count and game.is_on_rope() {
    walk_upright_to(game.crossing.walker.walked + 1, edit game)
    if game.crossing.wind.flags() is some(flags) and flags.phase == :coming(50) {
      lifts.push(("{flags.side} {flags.strength}", game.crossing.walker.walked / 30))
    }
  }

  lifts
}

fn Sitting.next_gusts(self, count: Int) -> Text {
  @next_lifts(count).map(((gust, _)) => gust).join(", ")
}

// Steps out, and returns the ticks that go by until the wind row shows a gust.
fn Sitting.ticks_of_calm(edit self) -> Int {
  start = @game.crossing.ticks
  while not @render().text().contains("GUST") {
    walk_upright_to(@game.crossing.walker.walked + 1, edit @game)
  }

  @game.crossing.ticks - start
}

test "after a fall at 17 m, G stands the walker at 15 m to wait for a key" {
  var sitting = fallen_at(17, practicing(8, seed: 7))
  fall = sitting.play("").text()
  expect fall.contains(" YOU FELL at 17 of 55 m\n")
  expect fall.contains(" Press G to go back to 15 m and practice\n")
  expect fall.contains(" Press R to try again, or B for the board\n")

  screen = sitting.play(each("g", "G")).text()
  rows = screen.lines().map(row => "{row.trim()}")
  expect rows[0] == "CROSSING 8  15/55 m      PRACTICE         FALLS 0  SCORE 0"
    and rows[1] == "calm"
  expect rows[2].contains("BACK AT 15 m") and rows[3].contains("Press ↑ to step out")
  expect rows[15].ends_with(" 0.0°")
  expect rows[16] == "POLE  · · · · · · · ◆ · · · · · · ·  ARMS ■■■■■"
  for held in ["", "g", "g"] { expect sitting.play(held, 5s).text() == screen }

  expect sitting.next_gusts(3) == "left 3, right 3, right 3"
  expect sitting.ticks_of_calm() == 36
}

test "G goes back as often as it's asked, and a mark that's reached afterward counts" {
  var sitting = fallen_at(17, practicing(8, seed: 7))
  _ = sitting.play("g")
  fall_at(19, edit sitting.game)
  expect sitting.play("g").text().contains("15/55 m")
  expect sitting.next_gusts(3) == "left 3, right 3, right 3"

  fall_at(37, edit sitting.game)
  expect sitting.play("").text().contains("go back to 35 m")
  expect sitting.play("g").text().contains("35/55 m") and sitting.next_gusts(2) == "left 3, left 3"
}

test "after a fall at 54 m, G brings back the gust that threw the walker, in the same place" {
  var sitting = fallen_at(54, practicing(8, seed: 234))
  fall = sitting.play("").text()
  screen = sitting.play("g").text()
  expect sitting.next_lifts(3) == [("left 3", 45), ("right 3", 51)]
  expect fall.contains("Press G to go back to 45 m") and screen.contains("BACK AT 45 m")
  expect screen.contains("45/55 m") and screen.lines()[1].trim() == "calm"
}

test "from a mark with the flags up, G returns to one calm place until another mark is reached" {
  var sitting = fallen_at(22, practicing(8, seed: 7))
  screen = sitting.play("g").text()
  expect screen.contains("16/55 m") and screen.lines()[1].trim() == "calm"

  fall_at(18, edit sitting.game)
  expect sitting.play("g").text() == screen

  // The second lifts at 22.97 m.
  expect sitting.next_lifts(3) == [("left 3", 16), ("right 3", 22), ("right 3", 29)]

  fall_at(37, edit sitting.game)
  expect sitting.play("g").text().contains("35/55 m")
}

test "a mark that's reached again counts afresh" {
  var sitting = fallen_at(8, waiting_on_rope(1, seed: 7))
  expect sitting.play("g").text().contains("BACK AT 2 m")

  // Waiting out the gust at 4 m brings the walker to the mark in calm.
  walk_upright_to(120, edit sitting.game)
  stand_upright_until(edit sitting.game, wind => wind.flags() is none)
  fall_at(7, edit sitting.game)
  expect sitting.play("g").text().contains("BACK AT 5 m")
}

test "going back to before a mark takes the time and poise back too" {
  var sitting = fallen_at(8, waiting_on_rope(1, seed: 7))
  expect sitting.play("g").text().contains("2/20 m       PRACTICE")
  walk_upright_to(600, edit sitting.game)
  expect sitting.play("").text().contains(" ACROSS! 560 points   PRACTICE\n")
  expect sitting.game.logbook == Logbook.new() and not sitting.game.is_unsaved
}

test "a walker who stood until the flags lifted goes back to just before, for the whole warning" {
  var sitting = Sitting.new(waiting_on_rope(1, seed: 7))
  stand_upright_until(edit sitting.game, wind => wind.flags()?.phase == :coming(30))
  fall_at(8, edit sitting.game)
  screen = sitting.play("g").text()
  expect screen.contains(" 0/20 m") and screen.lines()[1].trim() == "calm"
  expect sitting.play(up, 80ms).text().lines()[1].trim() == "< GUST 1 in 2.0 s <"
}

test "going back from full speed is practice, which keeps the fall and records nothing" {
  var sitting = fallen_at(13, waiting_on_rope(1, seed: 7))
  expect sitting.play("").text().contains("FALLS 1")
  expect sitting.play("g").text().lines()[0].trim()
    == "CROSSING 1  10/20 m      PRACTICE         FALLS 1  SCORE 0"

  walk_upright_to(600, edit sitting.game)
  expect sitting.play("").text().contains(" ACROSS! 560 points   PRACTICE\n")
  board = sitting.play("b")
  expect ropes_on(board)[..2] == ["> 1 20 m open", "2 25 m locked"]
  expect board.text().contains("FALLS 1  SCORE 0") and not sitting.game.is_unsaved
}

test "two meters take 4.8 s after going back from full speed" {
  var sitting = fallen_at(13, waiting_on_rope(1, seed: 7)), took = 0ms
  _ = sitting.play("g")
  _ = sitting.play(up, 0ms)
  while sitting.game.crossing.walker.walked < 360 {
    _ = sitting.play("", 20ms)
    took += 20ms
    expect sitting.game.is_on_rope()
  }

  expect took == 4800ms
}

test "G from before 5 m goes back to the start, and R then has the second try's wind" {
  var sitting = fallen_at(4, waiting_on_rope(3, seed: 7))
  expect sitting.play("g").text().contains("0/30 m       PRACTICE")
  expect sitting.next_gusts(2) == "left 1, right 2" and sitting.ticks_of_calm() == 75

  fall_at(9, edit sitting.game)
  expect sitting.play("r", 0ms).text().contains("0/30 m       PRACTICE      FALLS 1")
  expect not sitting.game.is_paused and sitting.next_gusts(3) == "left 1, left 1, left 2"
}

test "G does nothing on the board, before stepping out, under way, in a pause or on the platform" {
  keys = each("", " ", " w", " wp")
  is_across = keys == " w" and each(false, true)
  var pressed = Sitting.new(Game.new(7)), left_alone = Sitting.new(Game.new(7))
  _ = pressed.play(keys)
  _ = left_alone.play(keys)
  if is_across {
    walk_upright_to(600, edit pressed.game)
    walk_upright_to(600, edit left_alone.game)
  }

  expect pressed.play("gG").text() == left_alone.play("").text()
  expect pressed.game.is_paused == left_alone.game.is_paused
}

test "a pause after going back is an ordinary pause, even at the next mark" {
  var sitting = fallen_at(13, waiting_on_rope(1, seed: 7))
  _ = sitting.play("g")
  walk_upright_to(each(301, 450), edit sitting.game)
  expect sitting.play("p").text().contains("PAUSED")
}

test "B from a mark selects the rope that was practiced, and after a real crossing the next" {
  var sitting = fallen_at(17, practicing(8, seed: 7))
  expect ropes_on(sitting.play("gb"))[7] == "> 8 55 m locked"

  _ = sitting.play("{up.repeat(7)} ")
  walk_upright_to(600, edit sitting.game)
  expect ropes_on(sitting.play("b"))[1] == "> 2 25 m open"
}
