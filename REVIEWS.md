# Reviews

## 2027-01-07, at ea53c44
One bug, in going back. Nothing was found that loses a saved best, or sets one in practice.

### Bug: after G, the gust that threw you may never come
**Input.** Run with `--seed 234`, take rope 8 as a first try, and walk without a stop. At 50 m a gust
to the left is in its last moments, and the wind row says calm 0.2 s later. At 51 m the flags lift
for a gust of 3 to the right. Fall in that one, at 54 m. Press G and Up, and walk without a stop.

**The right answer.** The gust to the right comes again before the platform. The ticket asks for
"another go at the stretch that threw me", README.md says that you "meet the same gusts again", and
rule 12 in NOTES.md says that going back gives that try's gusts again.

**What it did.** At 50 m it showed `<<< GUST 3 in 2.0 s <<<`, and played the whole of the gust that
had been ending. That lasted to 54 m, and the walker reached the platform in calm. The flags never
lifted for the gust to the right. Seed 181 does the same.

**How often.** In a simulation of rope 8 with seeds 0 to 299, a steady walker let go of the keys when
the flags first lifted after 50 m. That gust felled it with 73 seeds, and with 9 of those it never
pushed after G. Standing still would bring it, but nothing says so.

This goes with the first open question in NOTES.md, which says that gusts come up to 8 s later, but
not that one can be missed.

### For the owner to decide
- **Should G move the gusts along the rope at all?** Even when they all come, a mark that was reached
  with the flags up gives a different stretch from the one that threw you. The ticket says that the
  wind takes up from where it was.
- **Should quitting try to save?** With `--logbook d/l.json` and no folder d, cross rope 1, and the
  game says NOT SAVED. Make the folder and press Q. The game exits with 0 and no message, and the
  560 points are gone. NOTES.md says so, but the only way to keep a best is to finish another rope.
- **Should Ctrl-Z pause?** Suspend at a lean of 13°, and the game runs on the moment you type `fg`.
  The walker fell 0.9 s later, and that counted in FALLS. A screen that's too small does pause.
- **May a held key slow the game?** In true color at 480 by 135, with Up repeating 66 times a second,
  4.2 s of play took 6.5 s, 7 s and once over 25 s, with up to 1.9 s between frames. The terminal was
  keeping up, and with no key held there was no delay. At 30 a second, one run in three slowed, to
  6.4 s. It varies from run to run, and wasn't seen at 320 by 90 or less. It never sped up.
- **May a crossing with pauses set a best?** One that paused at every meter earned silver and NEW
  BEST, and the lean stays in view during a pause. NOTES.md allows it.

### What was tried
- The built game on a terminal, with a bot that reads the screen: going back from full speed and from
  practice, G twice, G under way, shrinking the screen at a mark, and B from a mark.
- Logbooks: cut short, other JSON, odd scores, reached through links, removed, replaced or damaged
  during play, and shared by two games that were each killed at the banner. A logbook that the user
  may not write wasn't tried.
- Odd options and settings, no terminal, signals, a closed, slow or frozen terminal, keys held at up
  to 900 a second, and the codes that other terminals send for arrows and Caps Lock.
- In simulation, a steady walker was thrown off at random and went back 7,616 times over all eight
  ropes, and never fell by itself. In 320 winds of half an hour each, the wind never stalled.
- Not tried again, since the owner has settled them: frames that wait in a network's buffers, and
  setting off at the worst moments in gusts of 3.

## 2027-01-07, second review, at fff0962
No new bug. The code hasn't changed since the review above, so its bug and its questions still stand.

### For the owner to decide
- **Should the game say when a slow terminal is holding it up?** A walk at 80 by 24 sends about
  690 KB a second in true color, 460 with 256 colors and 30 with NO_COLOR. At 200 by 50 in true color
  it's 2.3 MB. On a terminal that took 100 KB a second, 4.2 s of play at 80 by 24 took 29 s in true
  color. Every lean was shown, but nothing says why it crawls or that NO_COLOR would help, and by
  NOTES.md such a crossing counts as full speed.
- **Is length enough to show a flag's strength in silhouettes?** README.md says that flags fly a band
  for each unit of strength, but silhouettes have no bands. At 60 by 18, a flag in a gust of 1 is 6
  cells long and one in a gust of 3 is 9, and their length also changes with distance. The wind row
  does give the number.
- **Should an arrow that arrives in two pieces count as a letter?** If a link delays the rest of an
  arrow's code by 60 ms after its Esc, Left is read as D, and slides the pole to the right. At 80 ms,
  Up was read as A and slid it left, and Right was lost. At 40 ms Left was read correctly. I split the
  codes on purpose, and never saw it happen by itself.

### What was tried
- All eight ropes in one sitting of the built game, at 60 by 18 with the largest seed. The medals,
  SCORE, the last banner, the board and the logbook agreed, and memory stayed under 5 MB.
- Real saves that were interrupted. After SIGKILL in mid-save, the old logbook was whole, and the next
  save cleared what was left. After SIGTERM, the save finished. With one game stopped in mid-save,
  another said NOT SAVED after 2 s, and in the end the bests of both were kept. Eight games that
  finished eight ropes within 0.04 s kept all eight bests.
- 33 odd logbooks and places for one: long and non-UTF-8 names, an odd HOME, dangling, hard and changed
  links, a folder swapped during play, a write cut short by a size limit, and a gap in the bests. A
  named pipe as the logbook makes the game wait at the start. A logbook that the user may not write
  still wasn't tried, since this ran as root.
- Terminals that take 30 to 200 KB a second, with keys held at up to 200 a second. A held key never
  changed the speed. Where the walk reached its fall, no lean was skipped, and in separate runs a tap
  showed within two frames. Switching between practice and full speed left each at its own pace.
- Pictures of gusts of 1 and 2 at 60 by 18 and 80 by 24, in all three looks. Screens from 1 by 1 to
  1000 by 300, control keys, Alt and pastes, and 5,600 random keys with resizes among them. No panic.
- In simulation, a steady walker set off up to 12 s late in 48,000 crossings, and never passed 13°.
  It stopped and started at random in 20,000 more, and never fell. In 1,250 winds, the search for the
  worst stops, short of setting off in a gust of 3, found no lean over 17°. On average each rope was
  windier than the last, and on each the steady walker could earn gold.
