import ./players { steady_move }
import ./steady { SteadyPlayer }

type Habit = never_stops | stops_for_gusts | stops_and_starts | dawdles

fn wants_to_walk(habit: Habit, crossing: Crossing) -> Bool {
  match habit {
    :never_stops => true
    :stops_for_gusts => crossing.wind.push() == 0
    :stops_and_starts => crossing.ticks / 37 % 3 != 0
    :dawdles => crossing.ticks > 60 * ticks_per_second
  }
}

fn play_steadily(level: Level, seed: u64, habit: Habit) -> Crossing {
  var crossing = Crossing.new(level, seed), player = SteadyPlayer.new()
  while crossing.outcome() is none {
    crossing.make_move(if wants_to_walk(habit, crossing) { :walk } else { :stand })
    if steady_move(edit player, crossing) is some(move) { crossing.make_move(move) }
    crossing.tick()
  }

  crossing
}

// A rehearsal tries one gust from a few starts. This tries them one after another, as they come.
test "a steady walker gets across at any level" (seed: u64, later: u8, habit: Habit) {
  set_time_limit(120s)
  expect play_steadily(1 + Int(later % 12), seed, habit).outcome() == :across
}

test "a steady walker gets across in winds where a firmer hand swung off the rope" {
  expect play_steadily(6, each(761, 995), :stops_and_starts).outcome() == :across
  expect play_steadily(8, each(327, 842), :dawdles).outcome() == :across
}

test "a steady walker who never stops, or never starts, stays within 20 degrees" (seed: u64) {
  var crossing = Crossing.new(12, seed), player = SteadyPlayer.new()
  crossing.make_move(each(Move.walk, :stand))
  for _ in 0..60 * ticks_per_second {
    if steady_move(edit player, crossing) is some(move) { crossing.make_move(move) }
    crossing.tick()
    expect crossing.walker.lean.abs() <= 20 * degree
  }
}

test "a walker who never moves the pole falls" (seed: u64, move: Move) {
  var crossing = Crossing.new(1, seed)
  crossing.make_move(move)
  while crossing.outcome() is none { crossing.tick() }
  expect crossing.outcome() == :fell
}

test "the first rope is 20 m, and takes 24 seconds without a stop" {
  crossing = play_steadily(1, 7, :never_stops)
  expect crossing.meters() == 20 and crossing.ticks == 24 * ticks_per_second
  expect crossing.points() is Points { distance: 200, pace: 160, .. }
  expect 150 < crossing.points().poise <= 200
}

test "standing around earns nothing, however upright it is" {
  points = play_steadily(1, 7, :dawdles).points()
  expect points.pace == 0 and points.poise <= 200
}
