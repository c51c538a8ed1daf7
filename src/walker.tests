fn Walker.wait(edit self, ticks: Int) {
  for _ in 0..ticks { @tick(0) }
}

test "a lean that's left alone grows faster and faster, until the walker falls" {
  side = each(Side.all)
  var walker = Walker.new(side.sign * degree), ticks = 0
  while not walker.has_fallen() {
    spin_before = walker.spin
    walker.tick(0)
    ticks += 1
    expect walker.spin * side.sign > spin_before * side.sign
  }

  expect 4 * ticks_per_second < ticks < 6 * ticks_per_second
}

test "the pole waits a fifth of a second, and then slides in over about half of one" {
  var walker = Walker.new()
  walker.slide_pole(:right)
  walker.wait(5)
  expect walker.pole.offset == 0 and walker.lean == 0
  walker.wait(1)
  expect notch / 5 < walker.pole.offset <= notch / 4
  walker.wait(11)
  expect notch * 95 / 100 < walker.pole.offset <= notch
  expect walker.lean > 0
}

test "sliding the pole away from a small lean turns it back" {
  var walker = Walker.new(2 * degree)
  walker.slide_pole(:left)
  walker.wait(2 * ticks_per_second)
  expect walker.spin < 0 and walker.lean < 2 * degree
}

test "the pole stops at its end" {
  var walker = Walker.new()
  for _ in 0..100 { walker.slide_pole(:left) }
  expect walker.pole.aim == -7
  walker.slide_pole(:right)
  expect walker.pole.aim == -6
}

test "walking adds wobble, and standing doesn't" {
  var standing = Walker.new(), walking = Walker.new()
  walking.walk()
  standing.wait(ticks_per_meter)
  walking.wait(ticks_per_meter)
  expect standing.lean == 0 and standing.walked == 0
  expect walking.lean.abs() > degree and walking.walked == ticks_per_meter
}

test "a walker who's told to stand still finishes the step first" {
  var walker = Walker.new()
  walker.walk()
  walker.wait(1)
  walker.stand_still()
  walker.wait(2 * step_ticks)
  expect walker.walked == step_ticks and not walker.is_stepping()
}

test "standing tires the arms, and walking rests them" {
  var walker = Walker.new()
  walker.wait(11 * ticks_per_second)
  expect walker.fatigue == max_fatigue
  walker.walk()
  walker.wait(20)
  expect walker.fatigue == max_fatigue - 20
}

test "tired arms move the pole more slowly" {
  var fresh = Walker.new(), tired = Walker.new(fatigue: max_fatigue)
  fresh.slide_pole(:right)
  tired.slide_pole(:right)
  fresh.wait(pole_delay + 3)
  tired.wait(pole_delay + 3)
  expect 0 < tired.pole.offset < fresh.pole.offset / 2
}
