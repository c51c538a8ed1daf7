# Tightrope in the Wind

This is a game for the terminal, in which you cross a gusty gorge on a tightrope. You keep your
balance with a heavy pole that always answers a moment late, so you learn to correct early and
gently. There are eight ropes. The first is 20 m, each adds 5 m, and the wind builds as you go.

## Your first crossing
Build the game, and start it in a terminal of at least 60 by 18:

    stet build
    tmp/main --seed 7

The seed makes the winds the same each time, and you can leave it out. The game opens on a board of
the ropes. Press Enter to take the first, and tap ↑ to set off. If you touch nothing else, you'll
see this after about four seconds:

    YOU FELL at 3 of 20 m
    Press G to go back to 0 m and practice
    Press R to try again, or B for the board

Press R and ↑, and this time watch the LEAN gauge. You fall at 30°. When you lean left, tap → to
slide the pole right, and bring it back before you're upright. Walking wobbles you, and standing
tires your arms, which slows the pole.

The flags lift two seconds before a gust, and point the way that it will push. The wind row, above
the picture, gives its strength, from 1 to 3. When that row says BRACE, with 0.8 s to go, slide the
pole into the wind by a notch for each unit of strength. When the flags sag and it says RELEASE, the
gust is easing, so bring the pole back. Don't set off in a gust of 3. Reaching the far platform
opens the next rope.

| Key | On the board | On the rope |
|-|-|-|
| ← → or A D | | Slide the pole a notch, where it stays |
| ↑ or W | Select the rope above | Step forward, and keep stepping |
| ↓ or S | Select the rope below | Stand still, once this step is done |
| Enter or Space | Take the rope, if it's open | Retry after a fall, or go on from the platform. So does R |
| T | Practice the rope | |
| G | | Go back, but only after a fall |
| B | | Return to the board, unless you're under way |
| P | | Pause |
| Q | Quit | Quit |
| Ctrl-Z | Suspend the game | Suspend it. After `fg`, the crossing is paused |

## Practice and scores
You can practice any rope, in the same winds at half speed, and practice records nothing. After any
fall, G takes you back to the last 5 m mark that you reached, or to the calm before it if the flags
were up there. From then on it's practice, and so is a retry. Every other crossing is at full speed,
even one that you paused or that a slow terminal held up.

A finished crossing scores 10 a meter, 10 more for each meter walked within 5° of upright, and 10
for each second under a par of two seconds a meter. It earns bronze, silver from 24 points a meter,
and gold from 27. SCORE is the sum of your bests.

Each best is saved as you reach the platform, in ~/.tightrope.json or the file that you name with
`--logbook FILE`. Several games can share that logbook. If it's damaged or unreadable at the start,
the game names it, leaves it alone and exits with 1. If a save fails, the game says NOT SAVED, and
tries again at the next finish and when you quit, by Q, Ctrl-C or a signal. If that fails too, it
says so on standard error, and Q exits with 1. The one exception is that after a signal on a
terminal that stays frozen, a failed last save goes unreported.

## Terminals
With 256 colors or more you get the scenery, and each flag has a band for each unit of strength.
With fewer colors, or with NO_COLOR set, you get silhouettes. There the flags have no bands, and the
wind row gives the strength. Silhouettes take far less output, so `NO_COLOR=1 tmp/main` helps on a
slow link.

## What's proved
The proofs are about what happens inside the game, in any wind. Times are on the game's clock, which
ticks every 0.04 s.

- **Keys take no time.** During a crossing, only the timer moves the walker, the pole and the wind,
  by at most one tick a beat. It waits while the screen is too small, or known to be backed up.
- **You get fair warning.** Whenever the wind pushes you, the flags have signaled that direction,
  and at least that strength, for the last two seconds. No gust is stronger than 3 or cut short by
  the next, and no lull is under 1.6 s.
- **Nothing unseen tips you.** There's only your lean, the pole, the wind, and a wobble of limited
  size as you walk. You've fallen exactly when you lean 30° or more, and the lean changes by at most
  6° in a tick.
- **The pole is late.** A tap changes neither it nor your lean for 0.2 s. If you stand in calm air
  with it centered, a lean of 0.001° or more grows, unless you're already swinging back.
- **The drawing is given the truth.** On the rope, it gets your true lean and the wind's own signal.
  The number that's worked out for the lean gauge is within 0.1°.
- **A retry is the same rope** at the same speed, and every rope starts upright and in calm air.
- **Going back returns to a real moment,** with that moment's place, wind, time and poise, and the
  flags down. Each tick's wind follows from the last tick's alone, whatever you do.
- **Practice differs only in speed.** The same keys at the same moments give the same walk.
- **Bests are honest.** You set one only by finishing that rope at full speed without going back,
  and every such finish counts. A later rope can be taken at full speed only if the one before has a
  best.
- **Bests are kept.** A running game never loses or lowers one, and merging with a logbook that a
  game wrote keeps the higher on every rope. A game that exits with one unsaved reports that, and
  its exit code isn't 0.

## What's checked as the game runs
Each gust is rehearsed with the game's own physics, by a steady walker who reacts 0.28 s late and
taps at most five times a second. It's proved that a gust blows only if it has passed. The
rehearsals try 23 ways to meet it, and not every lean that you could be in.

## What's only tested
- The steady walker plays as described, ends each rehearsal settled, and gets across whole ropes,
  with or without stops, after going back, and by reading only the screen.
- A search finds no stops and starts that fell it, unless it keeps setting off at the worst moments
  in gusts of 3. **That can cause a fall,** though by chance it's very rare.
- A seed gives the same winds however a rope is reached, and the wind never stalls. After G, the
  same walk meets the same gusts in the same places, and a retry gets the wind it would have had
  anyway.
- Each key does what the table says, even an arrow that arrives in pieces. A held key doesn't slow
  the game, and Ctrl-Z comes back paused.
- The screen shows the latest tick, with the right body, flags, gauges, countdown, banners and
  board.
- The game notices a terminal that stops taking output, and so sends it every lean. **It can't
  notice frames that wait in a buffer on the way,** as over SSH.
- The logbook is loaded at the start, a best is saved before its banner shows, and each way of
  quitting tries the save. On a simulated disk, a kill, a power cut or a failure leaves the old
  logbook or the new one, and games that save at once keep each other's bests.
- The feel is as intended: how fast you topple, the wobble, tired arms, windier ropes and the score.
