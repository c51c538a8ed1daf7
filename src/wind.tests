import ./crossing { Crossing }
import ./players { play_steadily, windy_rope }
import ./walker { notch }

// The wind's average push over five minutes, in hundredths of a notch.
pub fn average_push(rope: Rope) -> Int {
  ticks = 300 * ticks_per_second
  var wind = Wind.new(rope, 1), total = 0
  for _ in 0..ticks {
    total += wind.push().abs()
    wind.tick()
  }

  total * 100 / (ticks * notch)
}

test "later crossings are windier" {
  pushes = [average_push(1), average_push(3), average_push(5), average_push(7), average_push(8)]
  expect pushes[0] > 0
  for i in 1..pushes.size { expect pushes[i] > pushes[i - 1] }
}

test "on every rope, enough gusts pass their rehearsal that the wind never stalls" {
  rope: Rope = each(1..=8)
  var rng = random.new(u64(each(rope, 9, 1000))), passed = 0
  for _ in 0..40 {
    if is_survivable(propose_gust(rope, edit rng)) { passed += 1 }
  }

  expect passed >= 10
  if rope == 8 { expect passed < 40 }
}

test "whenever the wind pushes, the flags have said so for two seconds" (seed: u64, later: u8) {
  var wind = Wind.new(windy_rope(later), seed), shown = List<Signal?>()
  for _ in 0..20 * ticks_per_second {
    shown.push(wind.flags())
    if wind.push() != 0 {
      expect shown.size > 50
      for flags in shown.last_items(51) {
        expect flags is some(signal)
          and signal.side.sign == wind.push().sign()
          and signal.strength * notch >= wind.push().abs()
      }
    }

    wind.tick()
  }
}

test "what's rehearsed is what's played, tick for tick" (seed: u64, later: u8) {
  (gait, understudy) = each((crossing.Move.walk, 0), (:stand, 1))
  var played = Crossing.new(windy_rope(later), seed)
  played.make_move(gait)
  play_steadily(edit played, now => {
    expect now.walker == now.wind.understudies[understudy].walker
    if now.ticks < 20 * ticks_per_second { gait } else { none }
  })

  expect played.ticks == 20 * ticks_per_second
}

// If an understudy got into trouble, every proposal would fail, and the wind would never blow
// again.
test "the next gust comes within a second of the end of a lull" (seed: u64, later: u8) {
  var wind = Wind.new(windy_rope(later), seed)
  for _ in 0..60 * ticks_per_second {
    wind.tick()
    due = if wind.gust is some(latest) { latest.ticks() } else { opening_calm }
    expect wind.age <= due + ticks_per_second
  }
}
