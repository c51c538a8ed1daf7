// The wind over one crossing: a gust, its lull, and then the next, for as long as it takes.
import random { Rng }
import ./gust { BlowTicks, Gust, LullTicks, Signal, Strength, max_strength }
import ./steady { is_survivable }
import ./walker { Force }

// Which crossing this is.
pub type Level = Size where it >= 1

pub type Wind { level: Level, rng: Rng, pub readonly gust: Gust, pub readonly age: Size }
  // **Fair gusts.** The only gust that can blow is one that passed its rehearsal.
  claim is_survivable(@gust)

// Later crossings have stronger gusts and shorter lulls, until they're as much as anyone can take.
fn propose_gust(level: Level, edit rng: Rng) -> Gust {
  strongest = min(1 + level / 2, max_strength)
  shortest_lull = max(110 - 10 * level, 20)
  Gust {
    side: if rng.below(2) == 0 { :left } else { :right },
    strength: Strength(rng.between(max(strongest - 2, 1), strongest)),
    blow_ticks: BlowTicks(rng.between(60, 150)),
    lull_ticks: LullTicks(rng.between(shortest_lull, shortest_lull + 50)),
  }
}

fn choose_gust(level: Level, edit rng: Rng) -> Gust {
  claim is_survivable(result)

  loop {
    proposed = propose_gust(level, edit rng)
    if is_survivable(proposed) { return proposed }
  }
}

// A crossing begins in the lull after a gust, so that the player has a moment of calm.
pub fn Wind.new(level: Level, seed: u64) -> Wind {
  claim every age: Size {
    if age >= result.age { result.gust.push(age) == 0 }
  }

  var rng = random.new(seed)
  first = choose_gust(level, edit rng)
  Wind { level, rng, gust: first, age: first.end() }
}

pub fn Wind.push(self) -> Force { @gust.push(@age) }

pub fn Wind.flags(self) -> Signal? { @gust.signal(@age) }

pub fn Wind.tick(edit self) {
  // No part of a warning is skipped: a gust ages by one tick, or else a new one starts from
  // nothing.
  claim (@gust == old @gust and @age == old @age + 1) or @age == 0

  if @age + 1 < @gust.ticks() {
    @age += 1
  } else {
    @gust = choose_gust(@level, edit @rng)
    @age = 0
  }
}
