import random
import ./players { steady_move }
import ./steady { SteadyPlayer }

type Habit = never_stops | stops_for_gusts | stops_and_starts | dawdles

fn wants_to_walk(habit: Habit, crossing: Crossing) -> Bool {
  match habit {
    :never_stops => true
    :stops_for_gusts => crossing.wind.push() == 0
    :stops_and_starts => crossing.ticks / 37 % 3 != 0
    :dawdles => crossing.ticks > 60 * ticks_per_second
  }
}

fn play_steadily(level: Level, seed: u64, habit: Habit) -> Crossing {
  var crossing = Crossing.new(level, seed), player = SteadyPlayer.new()
  while crossing.outcome() is none {
    crossing.make_move(if wants_to_walk(habit, crossing) { :walk } else { :stand })
    if steady_move(edit player, crossing) is some(move) { crossing.make_move(move) }
    crossing.tick()
  }

  crossing
}

// A rehearsal tries one gust from a few starts. This tries them one after another, as they come.
test "a steady walker gets across at any level" (seed: u64, later: u8, habit: Habit) {
  set_time_limit(120s)
  expect play_steadily(1 + Int(later % 12), seed, habit).outcome() == :across
}

test "a steady walker gets across in winds where a firmer hand swung off the rope" {
  expect play_steadily(6, each(761, 995), :stops_and_starts).outcome() == :across
  expect play_steadily(8, each(327, 842), :dawdles).outcome() == :across
}

// Stops or sets off at random moments, which are `spell` ticks apart on average.
fn play_fitfully(level: Level, seed: u64, spell: Int) -> Crossing {
  var crossing = Crossing.new(level, seed), player = SteadyPlayer.new()
  var whims = random.new(seed +% 77)
  while crossing.outcome() is none {
    if whims.below(spell) == 0 {
      crossing.make_move(if crossing.walker.is_walking { :stand } else { :walk })
    }

    if steady_move(edit player, crossing) is some(move) { crossing.make_move(move) }
    crossing.tick()
  }

  crossing
}

test "a steady walker who stops and starts at random gets across" (seed: u64, later: u8) {
  set_time_limit(120s)
  expect play_fitfully(1 + Int(later % 12), seed, each(15, 40, 100)).outcome() == :across
}

// The last of these fell in lulls of less than 40 ticks, and the rest in gusts of strength 4.
test "a steady walker who stops and starts gets across with the seeds that once felled one" {
  (level, seed, spell) =
    each((6, 4171, 100), (7, 416, 40), (8, 834, 70), (9, 720, 40), (9, 978, 100), (9, 21577, 40))
  expect play_fitfully(level, u64(seed), spell).outcome() == :across
}

test "a steady walker who never stops, or never starts, stays within 20 degrees" (seed: u64) {
  var crossing = Crossing.new(12, seed), player = SteadyPlayer.new()
  crossing.make_move(each(Move.walk, :stand))
  for _ in 0..60 * ticks_per_second {
    if steady_move(edit player, crossing) is some(move) { crossing.make_move(move) }
    crossing.tick()
    expect crossing.walker.lean.abs() <= 20 * degree
  }
}

test "a walker who never moves the pole falls" (seed: u64, move: Move) {
  var crossing = Crossing.new(1, seed)
  crossing.make_move(move)
  while crossing.outcome() is none { crossing.tick() }
  expect crossing.outcome() == :fell
}

test "the first rope is 20 m, and takes 24 seconds without a stop" {
  crossing = play_steadily(1, 7, :never_stops)
  expect crossing.meters() == 20 and crossing.ticks == 24 * ticks_per_second
  expect crossing.points() is Points { distance: 200, pace: 160, .. }
  expect 150 < crossing.points().poise <= 200
}

test "standing around earns nothing, however upright it is" {
  points = play_steadily(1, 7, :dawdles).points()
  expect points.pace == 0 and points.poise <= 200
}

test "poise is 10 points for each meter that's walked within 5 degrees" {
  var crossing = Crossing.new(9, 1), player = SteadyPlayer.new(), poised = 0
  crossing.make_move(:walk)
  while crossing.outcome() is none {
    if steady_move(edit player, crossing) is some(move) { crossing.make_move(move) }
    if crossing.walker.lean.abs() < 5 * degree { poised += 1 }
    crossing.tick()
  }

  expect crossing.points().poise == 10 * poised / 30 and poised < crossing.ticks - 3
}
