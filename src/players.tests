// Players that the tests of several modules use.
import ./crossing { Crossing, Move }
import ./game { Game }
import ./logbook { Logbook, Rope }
import ./steady { Sight, SteadyPlayer }

// A logbook in which the first ropes have these bests.
pub fn logbook_with(bests: [u16]) -> Logbook {
  var logbook = Logbook.new()
  for index, best in bests { _ = logbook.record(index + 1, best) }
  logbook
}

// A game in which this rope has just been taken from the board.
pub fn waiting_on_rope(rope: Rope, seed: u64 = 1) -> Game {
  var game = Game.new(seed, logbook_with(List.filled(rope - 1, u16(500))))
  game.choose(:cross)
  game
}

// A game with no bests, in which this rope has just been chosen for practice.
pub fn practicing(rope: Rope, seed: u64 = 1) -> Game {
  var game = Game.new(seed)
  for _ in 1..rope { game.choose(:down) }
  game.choose(:practice)
  game
}

// Returns what the steady player does in this tick, if anything.
pub fn steady_move(edit player: SteadyPlayer, crossing: Crossing) -> Move? {
  :slide(try player.watch(Sight.of(crossing.walker, crossing.wind.flags())))
}

// Walks without a stop until the crossing ends, and moves the pole only if `is_steady`.
pub fn walk_to_the_end(edit game: Game, is_steady: Bool) {
  var player = SteadyPlayer.new()
  game.press(:move(:walk))
  while game.is_on_rope() {
    if is_steady and steady_move(edit player, game.crossing) is some(move) {
      game.press(:move(move))
    }

    game.tick()
  }
}

// The game at every 23rd tick of a steady walk over the first five ropes.
pub fn moments_of_play() -> List<Game> {
  var game = waiting_on_rope(1), moments = List<Game>()
  for _ in 0..5 {
    var player = SteadyPlayer.new()
    game.press(:move(:walk))
    while game.is_on_rope() {
      if game.crossing.ticks % 23 == 0 { moments.push(game) }
      if steady_move(edit player, game.crossing) is some(move) { game.press(:move(move)) }
      game.tick()
    }

    game.press(:go_on)
  }

  moments
}
