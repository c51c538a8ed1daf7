// Players that the tests of several modules use.
import ./crossing { Crossing, Move }
import ./game { Game }
import ./steady { Sight, SteadyPlayer }

// Returns what the steady player does in this tick, if anything.
pub fn steady_move(edit player: SteadyPlayer, crossing: Crossing) -> Move? {
  :slide(try player.watch(Sight.of(crossing.walker, crossing.wind.flags())))
}

// Walks without a stop until the crossing ends, and moves the pole only if `is_steady`.
pub fn walk_to_the_end(edit game: Game, is_steady: Bool) {
  var player = SteadyPlayer.new()
  game.press(:move(:walk))
  while game.is_on_rope() {
    if is_steady and steady_move(edit player, game.crossing) is some(move) {
      game.press(:move(move))
    }

    game.tick()
  }
}
