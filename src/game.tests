import ./gust { Gust }
import ./players {
  attempt_of, crossing_of, is_on_rope, practicing, waiting_on_rope, walk_to_the_end,
}

test "the game waits for the first key, and can be paused" {
  var game = waiting_on_rope(1)
  game.tick()
  expect crossing_of(game).ticks == 0

  game.press(:move(:walk))
  game.tick()
  game.press(:pause)
  game.tick()
  expect crossing_of(game).ticks == 1 and crossing_of(game).walker.walked == 1

  game.press(:pause)
  game.tick()
  expect crossing_of(game).ticks == 2
}

test "a crossing is scored once, and the next is longer" {
  var game = waiting_on_rope(1)
  walk_to_the_end(edit game, is_steady: true)
  for _ in 0..10 { game.tick() }
  earned = crossing_of(game).points().total()
  expect game.logbook.score() == earned and earned > 500

  game.press(:go_on)
  expect crossing_of(game).rope == 2
    and crossing_of(game).meters() == 25
    and game.logbook.score() == earned
}

test "after a fall, moves and pauses do nothing, and the retry key starts again" {
  var game = waiting_on_rope(1)
  walk_to_the_end(edit game, is_steady: false)
  for command in [Command.move(:slide(:left)), :move(:walk), :pause] {
    game.press(command)
    game.tick()
  }

  expect crossing_of(game).outcome() == :fell
    and game.falls == 1
    and attempt_of(game).ticks_since_end() == 3

  game.press(:go_on)
  expect is_on_rope(game) and crossing_of(game).rope == 1 and crossing_of(game).walker.walked == 0
}

test "the retry key doesn't restart a crossing that's under way" {
  var game = waiting_on_rope(1)
  game.press(:move(:walk))
  game.tick()
  game.press(:go_on)
  expect crossing_of(game).walker.walked == 1
}

fn first_gust(game: Game) -> Gust? {
  var wind = copy crossing_of(game).wind
  while wind.gust is none { wind.tick() }
  wind.gust
}

test "a seed decides the wind, and a retry brings a new one" {
  var game = waiting_on_rope(1, seed: 5)
  first = first_gust(game)
  expect first == first_gust(waiting_on_rope(1, seed: 5))
    and first != first_gust(waiting_on_rope(1, seed: 6))

  walk_to_the_end(edit game, is_steady: false)
  game.press(:go_on)
  expect first_gust(game) != first
}

test "any key that plays ends a pause" (move: Move) {
  var game = waiting_on_rope(1)
  game.press(:move(:walk))
  game.tick()
  game.press(:pause)
  game.press(:move(move))
  game.tick()
  expect crossing_of(game).ticks == 2
}

test "the score adds up over crossings, and each ending starts its own clock" {
  var game = waiting_on_rope(1), earned = 0
  for _ in 0..3 {
    walk_to_the_end(edit game, is_steady: true)
    earned += crossing_of(game).points().total()
    expect game.logbook.score() == earned and attempt_of(game).ticks_since_end() == 0
    game.tick()
    game.press(:go_on)
  }
}

test "a fall on the first rope doesn't change a seed's wind on the second" {
  var clean = waiting_on_rope(1, seed: 7), fallen = waiting_on_rope(1, seed: 7)
  walk_to_the_end(edit fallen, is_steady: false)
  fallen.press(:go_on)

  walk_to_the_end(edit clean, is_steady: true)
  clean.press(:go_on)
  walk_to_the_end(edit fallen, is_steady: true)
  fallen.press(:go_on)
  expect first_gust(fallen) == first_gust(clean)
}

type FewFalls = Int where 0 <= it <= 3

// Falls this many times on each rope before crossing it. Returns each try's first gust, by its rope
// and the falls on that rope so far.
fn gusts_met(seed: u64, falls: [FewFalls; 3]) -> Map<(Int, Int), Gust?> {
  var game = waiting_on_rope(1, seed: seed), gusts = Map<(Int, Int), Gust?>()
  for rope, count in falls {
    for so_far in 0..=count {
      gusts[(rope, so_far)] = first_gust(game)
      walk_to_the_end(edit game, is_steady: so_far == count)
      game.press(:go_on)
    }
  }

  gusts
}

test "a wind depends only on the seed, the rope and which try it is" (
  seed: u64,
  falls: [FewFalls; 3],
) {
  set_time_limit(120s)
  others = gusts_met(seed, [3, 3, 3])
  for attempt, met in gusts_met(seed, falls) { expect others.get(attempt) == some(met) }
}

fn first_four_gusts(game: Game) -> Text {
  var wind = copy crossing_of(game).wind, gusts = List<Text>()
  while gusts.size < 4 {
    wind.tick()
    if wind.age == 0 and wind.gust is some(gust) { gusts.push("{gust.side} {gust.strength}") }
  }

  gusts.join(", ")
}

// These were recorded from the game before it had a board.
const gusts_of_seed_7: List<Text> = [
  "left 1, right 1, right 1, right 1",
  "right 2, right 2, right 2, right 1",
  "left 1, right 2, right 2, left 2",
  "right 3, right 3, right 1, right 1",
  "left 1, right 2, right 1, left 2",
  "left 2, left 2, left 3, right 2",
  "right 3, left 3, left 2, right 3",
  "right 3, left 3, left 3, right 3",
]

test "a seed keeps its winds on each rope, from the board, after a fall too, and in practice" {
  rope: Rope = each(1..=8)
  expect first_four_gusts(practicing(rope, seed: 7)) == gusts_of_seed_7[rope - 1]

  var game = waiting_on_rope(rope, seed: 7)
  expect first_four_gusts(game) == gusts_of_seed_7[rope - 1]

  walk_to_the_end(edit game, is_steady: false)
  for command in [Command.go_on, :pause, :leave] { game.press(command) }
  game.choose(:cross)
  expect first_four_gusts(game) == gusts_of_seed_7[rope - 1]
}

test "a seed keeps its winds on each rope that's reached from the one before" {
  var game = waiting_on_rope(1, seed: 7)
  for expected in gusts_of_seed_7 {
    expect first_four_gusts(game) == expected
    walk_to_the_end(edit game, is_steady: true)
    game.press(:go_on)
  }
}
