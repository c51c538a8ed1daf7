const sample = Gust { side: :left, strength: 3, blow_ticks: 100, lull_ticks: 40 }

test "a gust waits for its warning, builds up, holds and dies away" {
  pushes = [0, 50, 60, 70, 130, 140, 150, 189].map(age => sample.push(age) / degree)
  expect pushes == [0, 0, -6, -12, -12, -6, 0, 0]
  expect sample.ticks() == 190
}

test "the flags count down, fly, sag and drop" {
  expect sample.signal(0) == Signal { side: :left, strength: 3, phase: :coming(50) }
  expect sample.signal(49)?.phase == :coming(1)
  expect sample.signal(50)?.phase == :blowing and sample.signal(114)?.phase == :blowing
  expect sample.signal(115)?.phase == :easing and sample.signal(149)?.phase == :easing
  expect sample.signal(150) is none
}

test "the flags sag more than half a second before a gust weakens" (gust: Gust) {
  for age in 15..gust.ticks() {
    if gust.push(age + 1).abs() < gust.push(age).abs() {
      expect gust.signal(age - 15)?.phase == :easing
    }
  }
}
