// The best points on each rope, and what follows from them: medals, open ropes and the score.
import json { Json }
import ./rope { Rope, last_rope, meters_of }

pub type Medal = bronze | silver | gold

pub fn medal_for(rope: Rope, points: Int) -> Medal {
  claim (result is :gold) == (points >= 405 + 135 * rope)
  claim (result is :bronze) == (points < 360 + 120 * rope)

  meters = meters_of(rope)
  if points >= 27 * meters { :gold } else if points >= 24 * meters { :silver } else { :bronze }
}

// A rope that hasn't been crossed has no best.
pub type Logbook { bests: [u16?; last_rope] }

pub Logbook is Json { is_saved = true }

pub fn Logbook.new() -> Logbook { Logbook { bests: [none; last_rope] } }

pub fn Logbook.best(self, rope: Rope) -> u16? { @bests[rope - 1] }

// Whether the rope has been crossed for this many points, or more.
pub fn Logbook.has_reached(self, rope: Rope, points: Int) -> Bool {
  @best(rope) is some(best) and best >= points
}

// Returns whether it's a new best.
pub fn Logbook.record(edit self, rope: Rope, points: u16) -> Bool {
  claim result == if (old self).best(rope) is some(best) { points > best } else { true }
  claim every other: Rope {
    @best(other) == if result and other == rope { some(points) } else { (old self).best(other) }
  }

  if @has_reached(rope, points) { return false }
  @bests[rope - 1] = points
  true
}

// Whether none of the other's bests is missing from this one, or lower in it.
pub spec fn Logbook.keeps(self, other: Logbook) -> Bool {
  every rope: Rope {
    if other.best(rope) is some(theirs) { @best(rope) is some(ours) and ours >= theirs }
  }
}

pub fn Logbook.merged(self, other: Logbook) -> Logbook {
  // **No best is lost, lowered or made up.**
  claim result.keeps(self) and result.keeps(other)
  claim every rope: Rope {
    result.best(rope) == @best(rope) or result.best(rope) == other.best(rope)
  }

  var both = self
  for rope in 1..=last_rope {
    if other.best(rope) is some(points) { _ = both.record(rope, points) }
  }

  both
}

pub fn Logbook.is_open(self, rope: Rope) -> Bool { rope == 1 or @best(rope - 1) is not none }

pub fn Logbook.highest_open(self) -> Rope {
  claim @is_open(result) and every rope: Rope { rope <= result or not @is_open(rope) }

  var rope: Rope = last_rope
  while not @is_open(rope) { rope -= 1 }
  rope
}

pub fn Logbook.score(self) -> Int { @bests.sum(best => Int(best else 0)) }
