// The wind over one crossing: a gust, its lull, and then the next, for as long as it takes.
import random { Rng }
import ./gust { BlowTicks, Gust, LullTicks, Signal, Strength, max_strength, min_lull_ticks }
import ./rope { Rope }
import ./steady { Understudy, is_survivable }
import ./walker { Force, Walker, ticks_per_second }

const opening_calm = 3 * ticks_per_second

pub type Wind {
  pub readonly rope: Rope,
  rng: Rng,
  // The latest gust, which is none in the opening calm.
  pub readonly gust: Gust? = none,
  pub readonly age: Size = 0,
  // These have been out in this wind from its start, one walking and one standing. Gusts that are
  // each survivable can still add up to a fall, so the next is also rehearsed from where they are.
  understudies: List<Understudy>,
}
  // **Fair gusts.** The only gust that can blow is one that passed its rehearsals.
  claim if @gust is some(blowing) { is_survivable(blowing) }
  claim if @gust is some(blowing) { blowing.strength <= 3 and blowing.lull_ticks >= 40 }
  // With none of them, every gust would pass that rehearsal.
  claim @understudies.map(understudy => understudy.walker.is_walking) == [true, false]

// Later crossings have stronger gusts and shorter lulls, until they're as much as anyone can take.
fn propose_gust(rope: Rope, edit rng: Rng) -> Gust {
  strongest = min(1 + rope / 2, max_strength)
  weakest = (rope / 2 - 1).clamp(1, strongest)
  shortest_lull = max(110 - 10 * rope, min_lull_ticks)
  Gust {
    side: if rng.below(2) == 0 { :left } else { :right },
    strength: Strength(rng.between(weakest, strongest)),
    blow_ticks: BlowTicks(rng.between(60, 150)),
    lull_ticks: LullTicks(rng.between(shortest_lull, shortest_lull + 50)),
  }
}

pub fn Wind.new(rope: Rope, seed: u64) -> Wind {
  claim result.gust is none

  understudies = [true, false].map(is_walking => Understudy.new(Walker.new(), is_walking))
  Wind { rope, rng: random.new(seed), understudies }
}

pub fn Wind.push(self) -> Force {
  // A gust is played at the strength that was rehearsed, neither more nor less.
  claim if @gust is some(latest) { result == latest.push(@age) } else { result == 0 }

  if @gust is some(latest) { latest.push(@age) } else { 0 }
}

pub fn Wind.flags(self) -> Signal? { (try @gust).signal(@age) }

fn Wind.is_gust_due(self) -> Bool {
  @age >= if @gust is some(latest) { latest.ticks() } else { opening_calm }
}

pub fn Wind.tick(edit self) {
  // No part of a warning is skipped: a gust ages by one tick, or else a new one starts from
  // nothing.
  claim (@gust == old @gust and @age == old @age + 1) or @age == 0
  claim if @age == 0 {
    @gust is some(next) and @understudies.all(understudy => understudy.could_ride_out(next))
  }

  // **Nothing is cut short.** A new gust waits for the whole of the last one's warning, blow and
  // lull, or for three seconds of calm if it's the first.
  claim if @age == 0 {
    old @age + 1
      >= if old @gust is some(last) { 50 + last.blow_ticks + last.lull_ticks } else { 75 }
  }

  push = @push()
  flags = @flags()
  for edit understudy in @understudies { understudy.tick(push, flags) }
  @age += 1
  if not @is_gust_due() { return }

  // If this one fails, the lull lasts another tick, and then there's a new proposal.
  proposed = propose_gust(@rope, edit @rng)
  if @understudies.all(understudy => understudy.could_ride_out(proposed))
      and is_survivable(proposed) {
    @gust = proposed
    @age = 0
  }
}

// This is for claims, which can't call `tick`.
pub fn Wind.after_tick(self) -> Wind {
  var next = copy self
  next.tick()
  next
}
