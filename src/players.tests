// Players that the tests of several modules use.
import ./crossing { Crossing, Move }
import ./steady { Sight, SteadyPlayer }

// Returns what the steady player does in this tick, if anything.
pub fn steady_move(edit player: SteadyPlayer, crossing: Crossing) -> Move? {
  :slide(try player.watch(Sight.of(crossing.walker, crossing.wind.flags())))
}
