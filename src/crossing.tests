import random
import ./gust { Gust }
import ./players { crossing_of, play_steadily, practicing, windy_rope }

type Habit = never_stops | stops_for_gusts | stops_and_starts | dawdles

fn wants_to_walk(habit: Habit, crossing: Crossing) -> Bool {
  match habit {
    :never_stops => true
    :stops_for_gusts => crossing.wind.push() == 0
    :stops_and_starts => crossing.ticks / 37 % 3 != 0
    :dawdles => crossing.ticks > 60 * ticks_per_second
  }
}

fn crossed_with(habit: Habit, take crossing: Crossing) -> Crossing {
  play_steadily(edit crossing, now => if wants_to_walk(habit, now) { :walk } else { :stand })
  crossing
}

// A rehearsal tries one gust from a few starts. This tries them one after another, as they come.
test "a steady walker gets across on any rope" (seed: u64, later: u8, habit: Habit) {
  set_time_limit(120s)
  expect crossed_with(habit, Crossing.new(windy_rope(later), seed)).outcome() == :across
}

test "a steady walker gets across in winds where a firmer hand swung off the rope" {
  expect crossed_with(:stops_and_starts, Crossing.new(6, each(761, 995))).outcome() == :across
  expect crossed_with(:dawdles, Crossing.new(8, each(327, 842))).outcome() == :across
}

// Stops or sets off at random moments, which are `spell` ticks apart on average.
fn crossed_fitfully(rope: Rope, seed: u64, spell: Int) -> Crossing {
  var crossing = Crossing.new(rope, seed), whims = random.new(seed +% 77), is_walking = false
  play_steadily(edit crossing, _ => {
    if whims.below(spell) == 0 { is_walking = not is_walking }
    if is_walking { :walk } else { :stand }
  })

  crossing
}

test "a steady walker who stops and starts at random gets across" (seed: u64, later: u8) {
  set_time_limit(120s)
  expect crossed_fitfully(windy_rope(later), seed, each(15, 40, 100)).outcome() == :across
}

// These show that the limits on a gust are needed. The first three fall if a gust may reach 4, the
// next if a lull may be under 40 ticks, and the last two if both limits are lifted.
test "a steady walker who stops and starts gets across where a harsher wind would fell it" {
  (rope, seed, spell) =
    each((6, 4171, 100), (7, 416, 40), (8, 856, 100), (8, 787, 40), (8, 834, 70), (8, 506, 40))
  expect crossed_fitfully(rope, u64(seed), spell).outcome() == :across
}

test "a steady walker who never stops, or never starts, stays within 20 degrees" (seed: u64) {
  gait = each(Move.walk, :stand)
  var crossing = Crossing.new(8, seed)
  play_steadily(edit crossing, now => {
    expect now.walker.lean.abs() <= 20 * degree
    if now.ticks < 60 * ticks_per_second { gait } else { none }
  })

  expect crossing.ticks == 60 * ticks_per_second
}

test "a walker who never moves the pole falls" (seed: u64, move: Move) {
  var crossing = Crossing.new(1, seed)
  crossing.make_move(move)
  while crossing.outcome() is none { crossing.tick() }
  expect crossing.outcome() == :fell
}

test "the first rope is 20 m, and takes 24 seconds without a stop" {
  crossing = crossed_with(:never_stops, Crossing.new(1, 7))
  expect crossing.meters() == 20 and crossing.ticks == 24 * ticks_per_second
  expect crossing.points() is Points { distance: 200, pace: 160, .. }
  expect 150 < crossing.points().poise <= 200
}

test "standing around earns nothing, however upright it is" {
  points = crossed_with(:dawdles, Crossing.new(1, 7)).points()
  expect points.pace == 0 and points.poise <= 200
}

test "poise is 10 points for each meter that's walked within 5 degrees" {
  var crossing = Crossing.new(8, 1), poised = 0
  play_steadily(edit crossing, now => {
    if now.outcome() is none and now.walker.lean.abs() < 5 * degree { poised += 1 }
    :walk
  })

  expect crossing.points().poise == 10 * poised / 30 and poised < crossing.ticks - 3
}

// Plays from a centered pole without a stop, until the walker is this many ticks of walking along.
fn Crossing.walk_steadily_to(edit self, walked: Int) {
  play_steadily(edit self, now => if now.walker.walked < walked { :walk } else { none })
}

// With this seed, the flags are up at 5 m and at 15 m, and down at 10 m.
test "going back is to the last mark or the calm before it, and the platform is no mark" {
  (walked, back) =
    each((0, 0), (149, 0), (150, 60), (299, 60), (300, 300), (449, 300), (450, 405), (600, 405))
  var crossing = Crossing.new(1, 7)
  crossing.walk_steadily_to(walked)
  crossing.go_back()
  expect crossing.walker == Walker.new(walked: back) and crossing.checkpoint_meters() == back / 30
}

test "a mark counts even if the walker falls on arriving at it" {
  var crossing = Crossing.new(1, 7)
  crossing.walk_steadily_to(149)
  crossing.walker = Walker.new(lean: 30 * degree - 1, walked: 149)
  crossing.make_move(:walk)
  crossing.wind = Wind.new(1, 7)
  crossing.tick()
  expect crossing.outcome() == :fell and crossing.checkpoint_meters() == 5
}

test "time, poise and a calm wind go back to the arrival, however long the walker stood there" {
  var crossing = Crossing.new(1, 7)
  crossing.walk_steadily_to(300)
  arrived = crossing
  expect arrived.wind.flags() is none and arrived.poised_ticks > 0

  for gait in [Move.stand, :walk, :stand] {
    crossing.make_move(gait)
    while crossing.outcome() is none { crossing.tick() }
    crossing.go_back()
    expect crossing.ticks == 300 and crossing.poised_ticks == arrived.poised_ticks
    expect crossing.wind.gust == arrived.wind.gust and crossing.wind.age == arrived.wind.age
  }
}

// With this seed, rope 8 has a gust blowing at 5 m, and another in its warning at 10 m.
test "from a mark with the flags up, going back is to the last calm moment between steps" {
  var crossing = copy crossing_of(practicing(8, seed: 7))
  crossing.walk_steadily_to(each(150, 300))
  arrived = crossing
  expect arrived.wind.flags() is not none and arrived.wind.age > 0

  crossing.go_back()
  lifted = arrived.ticks - arrived.wind.age
  expect lifted - 15 <= crossing.ticks < lifted and crossing.walker.walked % 15 == 0
  expect crossing.wind.flags() is none

  crossing.walk_steadily_to(arrived.walker.walked)
  expect crossing.wind.gust == arrived.wind.gust and crossing.wind.age == arrived.wind.age
}

// What a player can tell of one moment of a crossing.
type Seen { walked: Int, flags: Signal? }

fn Crossing.seen(self) -> Seen { Seen { walked: @walker.walked, flags: @wind.flags() } }

// Plays until the clock reads `until`, and stands still for one `spell` of ticks in every three.
// Returns what was seen after each tick.
fn Crossing.walk_in_spells(edit self, spell: Int, until: Int) -> List<Seen> {
  var seen = List<Seen>()
  play_steadily(edit self, now => {
    seen.push(now.seen())
    if now.ticks >= until { return none }
    if spell > 0 and now.ticks / spell % 3 == 0 { :stand } else { :walk }
  })

  seen[1..]
}

test "the same walk after going back meets the same gusts in the same places, from calm" (
  seed: u64,
  later: u8,
  spell: u8,
  lengths: [u16; 3],
) {
  set_time_limit(120s)
  var crossing = Crossing.new(8 - Int(later % 8), seed), unbroken = copy crossing
  first_try = [crossing.seen()] + unbroken.walk_in_spells(Int(spell), until: 2100)
  for length in lengths {
    from = crossing.ticks + 1
    seen = crossing.walk_in_spells(Int(spell), until: crossing.ticks + Int(length % 700))
    expect seen == first_try[from..from + seen.size]

    crossing.go_back()
    expect crossing.seen() == first_try[crossing.ticks] and crossing.wind.flags() is none
  }
}

// The rule in a player's words. Returns the time to go back to from the mark at this meter.
fn time_to_go_back_to(seen: [Seen], meters: Int) -> Int {
  arrival = seen.find_where(moment => moment.walked == 30 * meters) else panic("it wasn't reached")
  if seen[arrival].flags is none { return arrival }

  last_calm = seen[..arrival].find_last_where(moment => moment.flags is none)
  seen[..(last_calm else panic("it began in calm")) + 1].find_last_where(
    moment => moment.walked % 15 == 0
  ) else panic("it began between steps")
}

test "from every mark in turn, going back is to the right moment, with the gusts of the try" (
  seed: u64,
  later: u8,
  spell: u8,
) {
  set_time_limit(120s)
  var crossing = Crossing.new(1 + Int(later % 8), seed), unbroken = copy crossing
  first_try = [crossing.seen()] + unbroken.walk_in_spells(Int(spell), until: 3000)
  for meters in 0..unbroken.walker.walked / 30 - 4 by 5 {
    last = first_try.find_where(moment => moment.walked == 30 * meters + 149) else panic("no end")
    from = crossing.ticks + 1
    expect crossing.walk_in_spells(Int(spell), until: last) == first_try[from..last + 1]

    crossing.go_back()
    expect crossing.ticks == time_to_go_back_to(first_try, meters)

    // No mark has been reached since, so this leads to the same place.
    _ = crossing.walk_in_spells(Int(spell), until: crossing.ticks + 14)
    crossing.go_back()
    expect crossing.ticks == time_to_go_back_to(first_try, meters)
  }
}

test "a steady walker gets across from any mark" (seed: u64, later: u8, mark: u8, habit: Habit) {
  set_time_limit(120s)
  var crossing = Crossing.new(8 - Int(later % 8), seed)
  crossing.walk_steadily_to(150 * (1 + Int(mark) % (crossing.meters() / 5 - 1)))
  crossing.go_back()
  expect crossed_with(habit, crossing).outcome() == :across
}
