// Players that the tests of several modules use.
import ./attempt { Attempt }
import ./crossing { Crossing, Move }
import ./game { Game }
import ./logbook { Logbook }
import ./rope { Rope }
import ./steady { Sight, SteadyPlayer }

// These three are for a game that has left the board.
pub fn attempt_of(game: Game) -> read Attempt {
  :rope(attempt) = game.stage else panic("the game is on the board")
  attempt
}

pub fn crossing_of(game: Game) -> read Crossing { attempt_of(game).crossing }

pub fn is_on_rope(game: Game) -> Bool { attempt_of(game).is_on_rope() }

// A logbook in which the first ropes have these bests.
pub fn logbook_with(bests: [u16]) -> Logbook {
  var logbook = Logbook.new()
  for index, best in bests { _ = logbook.record(index + 1, best) }
  logbook
}

// Any rope, for a generated test. Five draws in twelve get the eighth, whose wind is the harshest.
pub fn windy_rope(draw: u8) -> Rope { min(1 + Int(draw % 12), 8) }

// A game in which this rope has just been taken from the board.
pub fn waiting_on_rope(rope: Rope, seed: u64 = 1) -> Game {
  var game = Game.new(seed, logbook_with(List.filled(rope - 1, u16(500))))
  game.choose(:cross)
  game
}

// A game with no bests, in which this rope has just been chosen for practice.
pub fn practicing(rope: Rope, seed: u64 = 1) -> Game {
  var game = Game.new(seed)
  for _ in 1..rope { game.choose(:down) }
  game.choose(:practice)
  game
}

// What the steady player can be put in charge of: a crossing by itself, or a game that's on one.
pub trait Playable {
  crossing_now(self) -> read Crossing
  play_tick(edit self, moves: [Move])
}

pub Crossing is Playable {
  fn crossing_now(self) -> read Crossing { self }

  fn play_tick(edit self, moves: [Move]) {
    for move in moves { @make_move(move) }
    @tick()
  }
}

pub Game is Playable {
  fn crossing_now(self) -> read Crossing { crossing_of(self) }

  fn play_tick(edit self, moves: [Move]) {
    for move in moves { @press(:move(move)) }
    @tick()
  }
}

// Has the steady player work the pole until the crossing ends. `gait_at` sees every moment, the
// first and the last too, and says whether to walk or stand next. It returns none to stop there.
pub fn play_steadily<T: Playable>(edit played: T, gait_at: fn(T) -> Move?) {
  var player = SteadyPlayer.new()
  while gait_at(played) is some(gait) and played.crossing_now().outcome() is none {
    sight = Sight.of(played.crossing_now().walker, played.crossing_now().wind.flags())
    var moves: List<Move> = [gait]
    if player.watch(sight) is some(side) { moves.push(:slide(side)) }
    played.play_tick(moves)
  }
}

// Walks without a stop until the crossing ends, and moves the pole only if `is_steady`.
pub fn walk_to_the_end(edit game: Game, is_steady: Bool) {
  if is_steady { return play_steadily(edit game, _ => :walk) }
  while is_on_rope(game) { game.play_tick([:walk]) }
}

// The game at every 23rd tick of a steady walk over the first five ropes.
pub fn moments_of_play() -> List<Game> {
  var game = waiting_on_rope(1), moments = List<Game>()
  for _ in 0..5 {
    game.press(:move(:walk))
    play_steadily(edit game, now => {
      if is_on_rope(now) and crossing_of(now).ticks % 23 == 0 { moments.push(now) }
      :walk
    })

    game.press(:go_on)
  }

  moments
}
