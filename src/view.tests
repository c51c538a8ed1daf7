// What a whole frame tells the player of the lean and the wind.
import ./gust { Phase, Signal, Strength }
import ./players {
  crossing_of, is_on_rope, moments_of_play, practicing, waiting_on_rope, walk_to_the_end,
}
import ./sitting { Sitting, down, left, right, up }
import ./steady { Sight, SteadyPlayer }
import ./walker { Side, degree }

// Reads the lean from its gauge: the size from the number, and the side from the needle.
fn read_lean(row: Str) -> Int {
  number = row.words().last() else panic("the lean gauge is missing")
  tenths = number.replace(".", "").trim_suffix("°").to_int() else panic("{number} isn't a lean")
  needle = row.char_list().find('█') else panic("the needle is missing")
  (needle - 40).sign() * tenths * degree / 10
}

// Reads a row such as "<< GUST 2 in 1.4 s <<".
fn read_flags(row: Str) -> Signal? {
  [arrows, "GUST", _, timing, rest, ..] = row.words().list() else return none
  phase: Phase = match timing {
    "in" => :coming((try rest.replace(".", "").to_int()) * ticks_per_second / 10)
    "blowing" => :blowing
    else => :easing
  }

  side: Side = if arrows.starts_with("<") { :left } else { :right }
  Signal { side, strength: Strength(arrows.size), phase }
}

test "in a whole frame, the wind row has the gust's direction and strength" {
  var sitting = Sitting.new(size: each((60, 18), (80, 24)), look: :silhouettes)
  for moment in moments_of_play() {
    sitting.game = moment
    screen = sitting.render().text()
    (shown, truth) = (read_flags(screen.lines()[1]), crossing_of(moment).wind.flags())
    expect shown?.side == truth?.side and shown?.strength == truth?.strength
  }
}

test "a steady player gets across on what the screen shows, and every frame has the true lean" {
  set_time_limit(120s)
  var sitting = Sitting.new(size: (80, 18), look: :silhouettes), player = SteadyPlayer.new()
  for _ in 0..3 {
    walk_to_the_end(edit sitting.game, is_steady: true)
    sitting.game.press(:go_on)
  }

  var keys = "{up}", leans: List<Int> = [0, 0, 0, 0, 0]
  while is_on_rope(sitting.game) {
    screen = sitting.play(keys).text()
    rows = screen.lines()
    lean = read_lean(rows[15])
    expect (lean - crossing_of(sitting.game).walker.lean).abs() <= degree / 2

    drift = (lean - leans[leans.size - 5]) * ticks_per_second / 5
    leans.push(lean)
    keys = match player.watch(Sight { lean, drift, flags: read_flags(rows[1]) }) {
      some(:left) => left
      some(:right) => right
      none => ""
    }
  }

  expect crossing_of(sitting.game).rope == 4 and crossing_of(sitting.game).outcome() == :across
}

test "with seed 7, the third rope's first gust says BRACE at 0.8 s and not at 0.9 s" {
  game = each(waiting_on_rope(3, seed: 7), practicing(3, seed: 7))
  var sitting = Sitting.new(game, (60, 18), :silhouettes), rows = List<Text>()
  for _ in 0..110 {
    rows.push(sitting.play(down, sitting.game.tick_time()).text().lines()[1].trim())
  }

  rows.dedup()
  expect rows.find("< GUST 1 in 0.9 s <") is some(at)
    and rows[at + 1] == "< GUST 1 in 0.8 s <  BRACE →"
}
