// A player with no human limits, who can cross a rope for an exact score.
import ./crossing { Crossing, Move }
import ./game { Game }
import ./players { attempt_of, crossing_of, is_on_rope }
import ./walker { degree, max_notches, notch, pole_delay, ticks_per_second }
import ./wind { Wind }

// The moves to make before each tick.
pub type Script = List<List<Move>>

// Steers toward a lean by where the walker will be when the pole answers.
fn taps_toward(lean: Int, crossing: Crossing) -> List<Move> {
  var ahead = crossing.walker
  for _ in 0..pole_delay { ahead.tick(crossing.wind.push()) }
  push = if crossing.wind.gust is some(gust) { gust.push(crossing.wind.age + 9) } else { 0 }
  pull = ahead.lean + push + 6 * (ahead.lean - lean) + 3 * ahead.spin * ticks_per_second
  aim = (-(pull + notch / 2).floor_div(notch)).clamp(-max_notches, max_notches)
  notches = aim - crossing.walker.pole.aim
  List.filled(notches.abs(), Move.slide(if notches < 0 { :left } else { :right }))
}

type Attempt { crossing: Crossing, script: Script = [] }

fn Attempt.play_until(edit self, tick: Int, gait: Move, lean: Int) {
  while @crossing.ticks < tick and @crossing.outcome() is none {
    var moves = taps_toward(lean, @crossing)
    if @crossing.walker.is_walking != (gait is :walk) { moves.push(gait) }
    for move in moves { @crossing.make_move(move) }
    @crossing.tick()
    @script.push(moves)
  }
}

// A flawless crossing is worth 28 a meter. This sheds tens by setting off late, and the rest by
// leaning in the last few steps.
pub fn script_for(points: Int, start: Crossing) -> Script {
  wait = (28 * start.meters() - points) / 10 * ticks_per_second
  end = wait + 30 * start.meters()
  var upright = Attempt { crossing: start }
  upright.play_until(wait, :stand, lean: 0)
  for ticks_left in reverse 0..60 {
    upright.play_until(end - ticks_left, :walk, lean: 0)
    for degrees in [-9, -8, 8, 9] {
      var leaning = copy upright
      leaning.play_until(end, :walk, lean: degrees * degree)
      if leaning.crossing.points().total() == points { return leaning.script }
    }
  }

  panic("no crossing was found for {points}")
}

pub fn cross_for(points: Int, edit game: Game) {
  for moves in script_for(points, crossing_of(game)) {
    if not attempt_of(game).is_running() { game.press(:pause) }
    for move in moves { game.press(:move(move)) }
    game.tick()
  }
}

// Steps out, and walks as upright as can be until the walker is this many ticks of walking along.
pub fn walk_upright_to(walked: Int, edit game: Game) {
  game.press(:move(:walk))
  while is_on_rope(game) and crossing_of(game).walker.walked < walked {
    for move in taps_toward(0, crossing_of(game)) { game.press(:move(move)) }
    game.tick()
  }
}

pub fn stand_upright_until(edit game: Game, is_time: fn(Wind) -> Bool) {
  game.press(:move(:stand))
  while is_on_rope(game) and not is_time(crossing_of(game).wind) {
    for move in taps_toward(0, crossing_of(game)) { game.press(:move(move)) }
    game.tick()
  }
}

// Walks upright without a stop, and throws the pole to one side just in time to fall at this meter.
pub fn fall_at(meters: Int, edit game: Game) {
  for walked in 30 * meters - 50..30 * meters {
    walk_upright_to(walked, edit game)
    var thrown = copy game
    for _ in 0..2 * max_notches { thrown.press(:move(:slide(:right))) }
    while is_on_rope(thrown) { thrown.tick() }
    end = crossing_of(thrown)
    if end.outcome() == :fell and end.walker.walked / 30 == meters {
      game = thrown
      return
    }
  }

  panic("no fall was found at {meters} m")
}
