# Tightrope in the Wind

Cross a gusty gorge by shifting a heavy balancing pole that always answers a moment late.

    stet build
    tmp/main
    tmp/main --seed 7    # the same winds each time

It needs a terminal of at least 60 by 18. With 256 colors or more you get the scenery, and with
fewer, or with NO_COLOR, silhouettes.

| Key | What it does |
|-|-|
| ← → or A D | Slide the pole a notch. It stays where you put it |
| ↑ or W | Step forward, and keep stepping |
| ↓ or S | Stand still, once this step is done |
| R, Space or Enter | Retry after a fall, or go on to the next rope |
| P, Q | Pause, quit |

You fall at 30°. Slide the pole away from your lean, early and gently, and bring it back before
you're upright. Walking wobbles you, and standing tires your arms, which slows the pole.

The flags lift two seconds before a gust and point the way it will push. They fly one band for each
unit of strength, and each takes one notch of the pole, into the wind, to balance. They sag when
it's about to die away, which is the time to bring the pole back.

A finished crossing scores 10 a meter, 10 more for each meter walked within 5° of upright, and 10
for each second under a par of two seconds a meter.

## What's proved
- No key moves the walker, the pole, the wind or the clock while you're on the rope. Only the timer
  does, by at most one tick for each of its beats, and never while the screen is too small.
- Whenever a gust pushes, its flag signal has given that direction, and at least that strength, for
  the last two seconds. The gust does reach the strength that was signaled.
- You've fallen exactly when your lean is 30° or more, and the lean changes by at most 6° in a tick.
- The number for the lean gauge is within 0.1° of the true lean, and its needle's cell is the nearest.
- After a fall, the retry command starts the same rope again. A later rope is always longer.

## What's checked as it runs
Each gust is rehearsed before it's used, with the game's own physics, by a steady walker who reacts
0.28 s late and taps five times a second at most. It's proved that no gust skips its rehearsals. The
rehearsals themselves are only tested. They cover a steady walker who never stops, one who never
starts and 21 other ways to meet the gust, but not every lean that you could be in.

## What's only tested
- That the steady walker finishes whole crossings, with or without stops, and can do so by reading
  only the screen.
- Everything that's drawn: the body's angle, the flags and the gauges.
- The feel: the pole's delay, the toppling, the wobble, tired arms, windier ropes and the score.
- Which key does what, and that the timer keeps to the real clock while a key is held.

## The code
| In src/ | What it has |
|-|-|
| walker, gust | The physics, and one gust with its flag signal |
| steady, wind | The rehearsals, and the choice of gusts |
| crossing, game | One rope, and a whole sitting |
| picture, camera, gorge, flags, figure | The picture |
| gauges, banner | The text around it and over it |
| view, main | The keys, the timer and the terminal |
