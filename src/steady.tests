import ./gust { BlowTicks, Strength, gale_strength }

test "the steady player reacts 0.28 s late, and then taps five times a second" {
  var player = SteadyPlayer.new(), taps = List<Int>()
  for tick in 0..20 {
    if player.watch(Sight { lean: 20 * degree, drift: 0, flags: none }) is some(side) {
      expect side == :left
      taps.push(tick)
    }
  }

  expect taps == [7, 12, 17]
}

test "nearly every moderate gust with a long lull is survivable" {
  side = each(Side.all)
  strength: Strength = each(1, 2, 3)
  var refused = 0
  for ticks in 60..=150 {
    if not is_survivable(Gust { side, strength, blow_ticks: BlowTicks(ticks), lull_ticks: 100 }) {
      refused += 1
    }
  }

  expect refused <= 9
}

// The wind never proposes a gale. It's here to show that a rehearsal can fail for strength alone,
// which a real gust with so long a lull seldom does.
test "a long gale isn't survivable, even with a long lull" {
  gale = Gust { side: each(Side.all), strength: gale_strength, blow_ticks: 150, lull_ticks: 150 }
  expect not is_survivable(gale)
}

test "a rehearsal fails if the walker starts beyond saving" {
  breeze = Gust { side: :left, strength: 1, blow_ticks: 60, lull_ticks: 150 }
  expect Understudy.new(Walker.new(), is_walking: false).could_ride_out(breeze)
  expect not Understudy.new(Walker.new(15 * degree), is_walking: false).could_ride_out(breeze)
}
