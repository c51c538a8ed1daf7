# Reviews

## 2027-01-07, at ea53c44
One bug, in going back. Nothing was found that loses a saved best, or sets one in practice.

### Bug: after G, the gust that threw you may never come
**Input.** Run with `--seed 234`, take rope 8 as a first try, and walk without a stop. At 50 m a gust
to the left is in its last moments, and the wind row says calm 0.2 s later. At 51 m the flags lift
for a gust of 3 to the right. Fall in that one, at 54 m. Press G and Up, and walk without a stop.

**The right answer.** The gust to the right comes again before the platform. The ticket asks for
"another go at the stretch that threw me", README.md says that you "meet the same gusts again", and
rule 12 in NOTES.md says that going back gives that try's gusts again.

**What it did.** At 50 m it showed `<<< GUST 3 in 2.0 s <<<`, and played the whole of the gust that
had been ending. That lasted to 54 m, and the walker reached the platform in calm. The flags never
lifted for the gust to the right. Seed 181 does the same.

**How often.** In a simulation of rope 8 with seeds 0 to 299, a steady walker let go of the keys when
the flags first lifted after 50 m. That gust felled it with 73 seeds, and with 9 of those it never
pushed after G. Standing still would bring it, but nothing says so.

This goes with the first open question in NOTES.md, which says that gusts come up to 8 s later, but
not that one can be missed.

### For the owner to decide
- **Should G move the gusts along the rope at all?** Even when they all come, a mark that was reached
  with the flags up gives a different stretch from the one that threw you. The ticket says that the
  wind takes up from where it was.
- **Should quitting try to save?** With `--logbook d/l.json` and no folder d, cross rope 1, and the
  game says NOT SAVED. Make the folder and press Q. The game exits with 0 and no message, and the
  560 points are gone. NOTES.md says so, but the only way to keep a best is to finish another rope.
- **Should Ctrl-Z pause?** Suspend at a lean of 13°, and the game runs on the moment you type `fg`.
  The walker fell 0.9 s later, and that counted in FALLS. A screen that's too small does pause.
- **May a held key slow the game?** In true color at 480 by 135, with Up repeating 66 times a second,
  4.2 s of play took 6.5 s, 7 s and once over 25 s, with up to 1.9 s between frames. The terminal was
  keeping up, and with no key held there was no delay. At 30 a second, one run in three slowed, to
  6.4 s. It varies from run to run, and wasn't seen at 320 by 90 or less. It never sped up.
- **May a crossing with pauses set a best?** One that paused at every meter earned silver and NEW
  BEST, and the lean stays in view during a pause. NOTES.md allows it.

### What was tried
- The built game on a terminal, with a bot that reads the screen: going back from full speed and from
  practice, G twice, G under way, shrinking the screen at a mark, and B from a mark.
- Logbooks: cut short, other JSON, odd scores, reached through links, removed, replaced or damaged
  during play, and shared by two games that were each killed at the banner. A logbook that the user
  may not write wasn't tried.
- Odd options and settings, no terminal, signals, a closed, slow or frozen terminal, keys held at up
  to 900 a second, and the codes that other terminals send for arrows and Caps Lock.
- In simulation, a steady walker was thrown off at random and went back 7,616 times over all eight
  ropes, and never fell by itself. In 320 winds of half an hour each, the wind never stalled.
- Not tried again, since the owner has settled them: frames that wait in a network's buffers, and
  setting off at the worst moments in gusts of 3.
