# Tightrope in the Wind

Cross a gusty gorge by shifting a heavy balancing pole that always answers a moment late.

    stet build
    tmp/main
    tmp/main --seed 7          # the same winds each time
    tmp/main --logbook FILE    # keep the bests there, and not in ~/.tightrope.json

It needs a terminal of at least 60 by 18. With 256 colors or more you get the scenery, and with
fewer, or with NO_COLOR, silhouettes.

The game opens on a board of eight ropes. The first is open, and crossing a rope opens the next.
Any rope can be practiced, in the same winds at half speed, and practice records nothing.

| On the board | What it does |
|-|-|
| ↑ ↓ or W S | Select a rope |
| Enter or Space | Take it, if it's open |
| T | Practice it |

| On the rope | What it does |
|-|-|
| ← → or A D | Slide the pole a notch. It stays where you put it |
| ↑ or W | Step forward, and keep stepping |
| ↓ or S | Stand still, once this step is done |
| R, Space or Enter | Retry after a fall, or go on from the far platform |
| G | After a fall, go back to the last 5 m mark or a little before it, and practice from there |
| B | Return to the board, unless you're under way |
| P, Q | Pause, quit |
| Ctrl-Z | Suspend the game. After `fg`, the crossing is paused |

A slow link can split an arrow's code into pieces. It still counts as that arrow if each piece comes
within half a second of the last.

You fall at 30°. Slide the pole away from your lean, early and gently, and bring it back before
you're upright. Walking wobbles you, and standing tires your arms, which slows the pole.

The flags lift two seconds before a gust and point the way it will push. They fly one band for each
unit of strength, and each takes one notch of the pole, into the wind, to balance. Wait to tap until
the wind row says BRACE, with 0.8 s to go. When the gust is about to die away, the flags sag and the
row says RELEASE, which is the time to bring the pole back. Don't set off in a gust of 3.

G gives you another go at the stretch that threw you. You wait at the last mark that you reached, or
if the flags were up there, at the last moment before they lifted at which you were between steps. So
you start in calm, upright and rested, with the time and poise that you had then. Walk the same way,
and you meet the same gusts in the same places. From then on it's practice, and so is a retry. Coming
back from practice, the board has that rope selected.

A finished crossing scores 10 a meter, 10 more for each meter walked within 5° of upright, and 10
for each second under a par of two seconds a meter. It earns bronze, silver from 24 points a meter,
and gold from 27. SCORE is the sum of your bests.

A best is saved in the logbook as you reach the platform, and several games can share one logbook.
If a save fails, the game says NOT SAVED, and tries again at the next finish, and once more when you
quit, by Q, Ctrl-C or a signal. If that fails too, it says so on standard error, and Q exits with 1.
If the logbook is damaged or unreadable at the start, the game names it, leaves it alone and exits
with 1.

## What's proved
The game moves in ticks of 0.04 s, and the times below are on its clock. The proofs are about what
happens in the game. Which key does what, and what ends up on the screen, are only tested.

- **Keys take no time.** While you're on the rope, no key moves the walker, the pole, the wind or the
  clock, though B can abandon a paused crossing. Only the timer does, by at most one tick for each of
  its 40 ms beats (80 ms in practice). It waits while the terminal is known to be backed up, and
  while the screen is too small, nothing in the crossing changes.
- **Fair warning.** Whenever the wind pushes you, the flags have signaled that direction, and at
  least that strength, for the last two seconds. After you go back, you get those two seconds
  afresh. A gust does reach the strength that was signaled, and the next gust never cuts a warning,
  a blow or a lull short. The countdown and the flags' sag are only tested.
- **Nothing unseen.** While you stand, all that tips you is your lean, the pole and the wind. Walking
  adds a wobble, of which only the limit is proved: it tips you about as hard as 15° more lean at
  most, plus a quarter of the lean that you have. You've fallen exactly when your lean is 30° or
  more, and the lean changes by at most 6° in a tick.
- **A late pole.** Whatever the pole is doing, a tap changes neither it nor your lean for 0.2 s. If
  you stand in calm air with the pole centered, and aren't already swinging back, a lean of 0.001° or
  more grows.
- **The true lean.** While you're on the rope, the drawing is given your true lean for the body's
  angle, and the wind's own signal for the flags and the wind row. The number that's worked out for
  the lean gauge is within 0.1° of your lean. Its needle gets the nearest cell, or in a fall the
  gauge's end. That each frame is of the latest tick is only tested.
- **Retrying.** After a fall, a retry starts the same rope again at the same speed. After a finish,
  going on starts the next, longer rope, or from the eighth or from practice, returns to the board.
  You always start a rope upright and in calm air.
- **Going back.** It does nothing except after a fall. Then you wait, in practice, at the last moment
  in calm and between steps that you'd had when you last stepped onto a 5 m mark, or else at the start.
  You're upright, still and rested, with the pole centered. A crossing in which you went back sets no
  best. That a later retry gets the wind it would have had anyway is only tested.
- **The same wind.** After going back, the place, the wind, the time and the poise are all those of
  one moment that the crossing really had, and the flags are down. Each tick's wind follows from the
  last tick's alone, whatever you do. That the same walk then meets the same gusts in the same places,
  over a whole rope, is only tested.
- **Honest bests.** You set a best only by finishing that rope at full speed, for those points, and
  every such finish counts. Any other best comes from the logbook. Full speed means any crossing that
  isn't practice, even one that was paused or that a slow terminal held up. Practice never turns into
  full speed along the way. A rope after the first can be taken at full speed only if the one before
  has a best. Silver takes exactly 24 points a meter, and gold 27.
- **Bests are kept.** A running game never loses or lowers a best. When a save merges the game's
  bests with a logbook that a game wrote, it keeps the higher on every rope. Nothing but a save
  writes a file. The rest is only tested: loading the logbook at the start, passing the bests to and
  from a save, and getting them safely onto the disk.
- **No best is dropped in silence.** A new best counts as unsaved until a save is noted. If the game
  ends with one unsaved, it reports that, and doesn't exit with 0. That each way of quitting tries the
  save first, and the report's words, are only tested.
- **Practice differs only in speed.** A rope from the board starts the same either way. The same keys
  at the same moments of game time then give the same walk in the same wind, through falls, retries
  and going back too. Practice adds no best and no fall.

## What's checked as it runs
Each gust is rehearsed before it's used, with the game's own physics, by a steady walker who reacts
0.28 s late and taps five times a second at most. The rehearsals cover one who never stops, one who
never starts and 21 other ways to meet the gust, but not every lean that you could be in.

It's proved that no gust skips them, that one passes only by lasting to the end of the lull, that it
goes on only while the lean is within 20°, and that you feel the push that was rehearsed. It's also
proved that no gust is stronger than 3, and no lull shorter than 1.6 s. The steady walker's own play,
and that it has to end settled, are only tested.

## What's only tested
- That the steady walker finishes whole crossings, with no stops, with regular stops or with random
  ones, and can do so by reading only the screen. Also that it gets across after going back.
- That no stops and starts fell it, as long as it doesn't set off during a gust of 3. A search looks
  for the worst timing, and finds no fall. **It does find one for a walker who keeps setting off at
  the worst moments in gusts of 3.** By chance that's very rare.
- Everything that's drawn. The body's angle and the flags are checked in whole frames, with color and
  without. So are the lean gauge and the wind row, without color.
- The board, the banners, BRACE and RELEASE, that the flags point, and the gorge's 256 colors.
- Saving, on a simulated disk: that a best is saved before its banner shows, that a kill, a power cut
  or a failing disk leaves the old logbook or the new one, and that games which save at once keep
  each other's bests. So are NOT SAVED, the save on quitting, and refusing a damaged logbook.
- The feel: how fast you topple, the wobble, tired arms, windier ropes and the score, and that the
  wind never stalls.
- That a seed gives the same winds each time, however a rope is reached.
- That the game notices a terminal that has stopped taking output, and so sends it every lean. **It
  can't notice frames that wait in a buffer on the way**, as over SSH (see NOTES.md).
- That a crossing comes back paused from Ctrl-Z, and that an arrow in pieces counts once.
- Which key does what, and that the timer keeps to the real clock while a key is held, even in true
  color at 480 by 135. Also that keys which pile up all count, and are painted together.

## The code
| In src/ | What it has |
|-|-|
| walker, gust | The physics, and one gust with its flag signal |
| steady, wind | The rehearsals, and the choice of gusts |
| crossing, game | One rope with its marks, and a whole sitting |
| logbook, logbook_file | The bests and medals, and the file that keeps them |
| picture, camera, gorge, flags, figure | The picture |
| gauges, banner, board | The text around it and over it, and the board |
| keyboard, output | Reading the keys, and watching the terminal take each frame |
| view, main | What each key does, the timer, and starting and quitting |
