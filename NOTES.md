# Notes

## Open questions about the spec
- Does "step forward" mean one step for each tap? Here one tap starts the walker stepping and
  "stand still" stops that, because a terminal stops repeating a held key as soon as another is
  tapped. Up and then Down takes a single step, or none if both come within one 40 ms tick.
- Who is "a steady walker"? Here it's a player who sees only the lean and the flags, sees them
  0.28 s late, and taps at most five times a second. A gust counts as survivable if that player
  never passes 20° in it and settles again afterward: both standing and walking, from a 3° lean
  either way with worn-out arms, and also coming straight from the gusts before it.
- Is a gust fair if it can fell a steady walker who stops and starts? Here it isn't if that happens
  by chance, so no gust is stronger than 3, and no lull is shorter than 1.6 s. With gusts of 4, one
  who stopped at random fell in one of 550 tries at the ninth rope. Now it fell in none of 400,000
  at the sixth to the ninth. The price is about a sixth less wind on those ropes, and the flags for 4
  and 5 never fly. Both limits are at the top of src/wind.stet.
- Is a walker who keeps setting off at the worst moments in a gust of 3 still "steady"? Here it
  isn't, since it would have survived by standing still or by walking on. To rule out its fall too,
  gusts would have to stop at 2, and the wind would have little room to build.
- Must every crossing be windier than the last? Here only the first eight are, since harsher gusts
  wouldn't be fair. Later ones are just longer.
- Has the player seen a frame once it has been written? Here they have, so a frozen terminal stops
  the game only when the buffers on the way to it are full. Locally that's a frame or two with
  scenery, and a second or more with silhouettes. A network's buffers may hold a whole fall. The
  alternative is to have the terminal confirm each frame, which would slow the game on a distant link.

## Rules that must always hold
1. I never get a gust that a steady walker couldn't survive with this slow pole.
2. The flags show me each gust's direction and strength two seconds before it pushes me.
3. The lean that I see is my true lean.
4. I fall only when I've leaned too far, and never out of nowhere.
5. Holding a key down never makes the game, or my walk, go faster.
6. The pole always answers a moment late, and a lean that I leave alone gets worse.
7. Each crossing is longer than the last and the wind builds, and after a fall one key retries.

## Other rules that a player would notice
- The game waits at the title for a key. A retry or the next rope starts at once, with three seconds
  of calm.
- A retry starts the same rope from its beginning, in a new wind, and costs no points. With `--seed`,
  a wind depends only on the seed, the rope and which try at it this is.
- The first rope is 20 m and each adds 5 m, without end. The wind stops getting worse at the eighth,
  where every gust has a strength of 3.
- The pace score drops any part of a second from the time, so 39.9 s is one second under a par of 40.
- A lean of 30° on the very last step is a fall.
- Any key that plays also ends a pause. A screen that's too small pauses the game, and no key plays
  until there's room again.
- If the terminal can't keep up, or after Ctrl-Z, the game loses that time and doesn't catch up. It
  goes on without a pause, and keys that were tapped at a frozen screen count.
- Worn-out arms never cause a fall by themselves. Ten seconds of walking rests them fully.
- Nothing is saved, so the score lasts until you quit.
