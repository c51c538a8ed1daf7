# Notes

## Open questions about the spec
- Does "step forward" mean one step for each tap? Here one tap starts the walker stepping and
  "stand still" stops that, because a terminal stops repeating a held key as soon as another is
  tapped. Up and then Down takes a single step.
- Who is "a steady walker"? Here it's a player who sees only the lean and the flags, sees them
  0.28 s late, and taps at most five times a second. A gust counts as survivable if that player
  never passes 20° in it and settles again afterward: both standing and walking, from a 3° lean
  either way with worn-out arms, and also coming straight from the gusts before it.

## Rules that must always hold
1. I never get a gust that a steady walker couldn't survive with this slow pole.
2. The flags show me each gust's direction and strength two seconds before it pushes me.
3. The lean that I see is my true lean.
4. I fall only when I've leaned too far, and never out of nowhere.
5. Holding a key down never makes the game, or my walk, go faster.
6. The pole always answers a moment late, and a lean that I leave alone gets worse.
7. Each crossing is longer than the last and the wind builds, and after a fall one key retries.
