# Notes

## Open questions about the spec
None.

## Rules that must always hold
1. I never get a gust that a steady walker couldn't survive with this slow pole.
2. The flags show me each gust's direction and strength two seconds before it pushes me.
3. The lean that I see is my true lean. I fall only when I've leaned too far, never out of nowhere.
4. Holding a key down never makes the game, or my walk, go faster.
5. The pole always answers a moment late, and a lean that I leave alone gets worse.
6. Each of the eight ropes is longer than the last and the wind builds, and after a fall one key
   retries.
7. A saved best is never lost or lowered, even if the game is killed while saving, and quitting never
   drops a best without telling me. README.md gives the one exception that the owner has accepted.
8. Only a crossing that I finished at full speed, without going back, sets a best, earns a medal or
   opens a rope.
9. Practice differs in play only by speed: the same taps at the same moments of game time give the
   same lean.
10. If I walk the same way after G, I meet the same gusts at the same places.
11. Coming back from Ctrl-Z, nothing moves on the rope until I press a key.

## Other rules that a player would notice
On the rope:
- Up and then Down takes a single step, or none if both come within one tick.
- Worn-out arms never cause a fall by themselves. Ten seconds of walking rests them fully.
- A lean of 30° on the very last step is a fall. After a fall the needle stops at the end of the
  gauge, and the number still gives the true lean.
- After a start from the board, or going back, the walker waits for a key. A retry or the next rope
  starts at once, with three seconds of calm. Any key that plays also ends a pause.

The wind:
- A steady walker sees only the lean and the flags. A gust counts as survivable if that player never
  passes 20° in it and settles again afterward: both standing and walking, from a 3° lean either way
  with worn-out arms, and also coming straight from the gusts before it.
- On the eighth rope, every gust has a strength of 3.
- A wind depends only on the sitting's seed, the rope and which try at it this is. A start from the
  board is a first try, a retry is the next, and going back isn't a new one.

Going back and practice:
- The marks run from 0 m up to but not including the far platform. Stepping onto one, even again or
  in the very step of a fall, sets the place that G leads to, and being set down on one doesn't. That
  place is the last moment, up to the arrival, at which the flags were down and the walker was at a
  half meter. The flags count as up from the tick in which they lift. G stands the walker there
  upright, still and rested, with a centered pole and that moment's time and poise.
- Practice counts in game time, so the countdown's 2.0 s take four seconds. Its banner gives the
  points, but no medal. Afterward the board selects the rope just practiced, even if it's locked.
  Otherwise it selects the highest open one.

Scores and saving:
- The pace score drops any part of a second from the time, so 39.9 s is one second under a par of 40.
- The banner names that crossing's medal, and the board names the best's. NEW BEST is for a first or
  a strictly higher score, and not if another game has meanwhile saved one as high. A game learns of
  the other's bests whenever it saves.
- FALLS counts this sitting's falls at full speed, even those that G followed. A fall costs no points.
- A save fails if the logbook's folder is missing, if the logbook has been damaged since the start, or
  if another game holds it for two seconds. NOT SAVED shows on the far platform and on the board
  until a save works. Even a finish in practice tries again.
- SIGTERM, SIGINT, SIGQUIT and a closed terminal all try the last save. After a signal the game has
  six seconds to end, and the save gives up at five.
- An empty file counts as a damaged logbook. With no HOME and no `--logbook`, the game exits with 1.

The terminal:
- A screen that's too small pauses the game, and no key but Q plays until there's room again.
- If the terminal can't keep up, a frame takes over 40 ms to paint, or the game is stopped from
  outside and not by Ctrl-Z, the game loses that time and doesn't catch up. It goes on without a
  pause, and keys that were tapped meanwhile count. A held key neither slows it nor costs a tap.
- A frame counts as seen once it has been written, so a frozen terminal stops the game only when the
  buffers on the way to it are full. Locally that's a frame or two with scenery, and a second or more
  with silhouettes. A network's buffers may hold a whole fall.
- Ctrl-L draws the screen again. Keys that arrive along with Ctrl-Z, behind it, are dropped.
- An arrow whose code comes in pieces counts once, if each comes within half a second of the last. So
  for that long after Esc and `[` or `O`, a capital from A to D is an arrow, even if it was typed. A
  busy game waits longer, and never less. Esc does nothing, and nor does a key within 50 ms of it.
