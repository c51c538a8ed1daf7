# Notes

## Open questions about the spec
None.

## Rules that must always hold
1. I never get a gust that a steady walker couldn't survive with this slow pole.
2. The flags show me each gust's direction and strength two seconds before it pushes me.
3. The lean that I see is my true lean.
4. I fall only when I've leaned too far, and never out of nowhere.
5. Holding a key down never makes the game, or my walk, go faster.
6. The pole always answers a moment late, and a lean that I leave alone gets worse.
7. Each of the eight ropes is longer than the last and the wind builds, and after a fall one key
   retries.
8. A saved best is never lost or lowered, even if the game is killed while saving.
9. Only a crossing that I finished at full speed sets a best, earns a medal or opens a rope.
10. Practice differs in play only by speed: the same taps at the same moments of game time give the
    same lean.
11. A crossing in which I went back never sets a best, earns a medal or opens a rope.
12. If I walk the same way after G, I meet the same gusts at the same places.
13. Quitting never drops a best without telling me.
14. Coming back from Ctrl-Z, nothing moves on the rope until I press a key.

## Other rules that a player would notice
- One tap starts the walker stepping and "stand still" stops that, because a terminal stops repeating
  a held key as soon as another is tapped. Up and then Down takes a single step, or none if both come
  within one tick.
- A steady walker sees only the lean and the flags, sees them 0.28 s late, and taps at most five
  times a second. A gust counts as survivable if that player never passes 20° in it and settles again
  afterward: both standing and walking, from a 3° lean either way with worn-out arms, and also coming
  straight from the gusts before it.
- No gust is stronger than 3, and no lull is shorter than 1.6 s, since harsher ones fell a steady
  walker who stops and starts at random. One who keeps setting off at the worst moments in a gust of
  3 isn't steady, and can fall.
- A frame counts as seen once it has been written, so a frozen terminal stops the game only when the
  buffers on the way to it are full. Locally that's a frame or two with scenery, and a second or more
  with silhouettes. A network's buffers may hold a whole fall.
- After a start from the board, or going back, the walker waits for a key. A retry or the next rope
  starts at once, with three seconds of calm.
- A retry starts the same rope from its beginning, at the same speed and in a new wind, and costs no
  points. A wind depends only on the sitting's seed, the rope and which try at it this is. A start
  from the board is a first try, and going back isn't a new one.
- There's a mark every 5 m, from 0 up to but not including the far platform. One counts even if it's
  reached in the very step of a fall. G works after a fall, as often as you like. At any other time it
  does nothing, even in a pause.
- Whether a mark was reached in calm goes by the moment of arriving, however long the walker then
  stood there. The flags count as up from the tick in which they lift. A walker is between steps at
  each half meter, whether standing or walking on.
- After G, the same place serves until the walker steps onto a mark, even one that was reached before.
  Being set down on a mark isn't reaching it.
- Going back stands the walker upright and still, with a centered pole and rested arms. From then on
  it's practice, retries included, and a fall at full speed stays in FALLS.
- Coming back to the board from practice selects the rope just practiced, even if it's locked.
  Otherwise the highest open one is selected.
- A crossing is at full speed even if it was paused, suspended, or slowed by a terminal that couldn't
  keep up.
- The first rope is 20 m and each adds 5 m. On the eighth, every gust has a strength of 3.
- The banner names that crossing's medal, and the board names the best's. NEW BEST is for a first or
  a strictly higher score, and not if another game has meanwhile saved one as high. A game learns of
  the other's bests whenever it saves. FALLS counts this sitting's falls at full speed.
- Practice counts in game time, so the countdown's 2.0 s take four seconds. Its banner gives the
  points, but no medal.
- The wind row says BRACE from 0.8 s on the countdown until the gust blows, and RELEASE while it eases.
- After a fall the needle stops at the end of the gauge, and the number still gives the true lean.
- A save fails if the logbook's folder is missing, if the logbook has been damaged since the start, or
  if another game holds it for two seconds. NOT SAVED shows on the far platform and on the board
  until a save works. Any finish tries again, even one in practice, and saves the bests from earlier
  crossings at full speed.
- SIGINT, SIGQUIT and a closed terminal try the last save too. After a signal the game has six seconds
  to end, and the save gives up at five. On a terminal that stays frozen, a signal still tries the
  save, but the screen can't be put back and nothing is said.
- An empty file counts as a damaged logbook. With no HOME and no `--logbook`, the game exits with 1.
- The pace score drops any part of a second from the time, so 39.9 s is one second under a par of 40.
- A lean of 30° on the very last step is a fall.
- Any key that plays also ends a pause. A screen that's too small pauses the game, and no key plays
  until there's room again.
- If the terminal can't keep up, or the game is stopped by a signal from outside and not by Ctrl-Z, it
  loses that time and doesn't catch up. It goes on without a pause, and keys that were tapped at a
  frozen screen count. Keys that arrive along with Ctrl-Z, behind it, are dropped.
- A held key doesn't slow the game either, and costs no tap. The picture has no size limit, so a screen
  that takes over 40 ms to paint slows the game, with or without a key held.
- Esc does nothing, and a key within 50 ms of it is Alt and that key, which does nothing either. For
  half a second after Esc and `[` or `O`, a capital from A to D is an arrow, even if it was typed.
  That half second ends only once the game is idle, so a busy game waits longer and never less.
- Worn-out arms never cause a fall by themselves. Ten seconds of walking rests them fully.
