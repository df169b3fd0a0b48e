# Reviews

## 2027-01-09, of 8ccfc3c
**No bug found in the program.**

### What was tried
- Par on 600,000 pairs of ladder and seed, including ladder 0 and the largest numbers. She always
  reached the lake, with 3,159 eggs at least and 3,696 on average, and took 12 ms at most.
- 1,500 runs of par's keys and then random held keys, 5 million ticks in all, each through to its map
  and scorecard. Nothing panicked, every route was the one that she took, and no flight lasted over
  27 ticks. She was in every frame that was sampled, at 80 by 24 and at 128 by 44.
- The built program in a terminal: Z up to a notice, Ctrl-Z and a stop during a notice, shrinking the
  screen during play and while suspended, 400 by 120, repeated keys, a paste, Esc with 24 different
  keys right behind it, the largest ladder, bad options, and no terminal at all.

### For the owner to decide
1. **Z often doesn't finish a rest.** This is the open question in NOTES.md, and it's deliberate. Play
   the ticket's case 1 (ladder 0, seed 6) after first waiting 100 ticks. At tick 150 the gauge says
   "Resting" with 73% of her sprint. The ticket has Z go to tick 217, but it does nothing, since a
   notice is up. After waiting 60 ticks instead, it stops at tick 136 and not 177. Over the ticks of
   par's rests, Z did nothing on 46%, and stopped at a notice on another 22%. No egg is lost.

### Smaller things
- README.md says "The high walls need a surge", but The Cauldron's 80 cm wall on ladder 0 doesn't.
  Par leaps it in calm water with 102 of seeds 0 to 199. A player who believes that waits for nothing.
- With 16 colors (`TERM=xterm`), slack water, the eddy and the surface run are all the same blue, so
  "the darkest water" is no guide to where to rest. The specks still tell them apart.
- Twice in those 5 million ticks, a splash was so gentle that the gauge said "Resting" for a tick that
  was paid for as "Leaping".

### What's called proved
These five slips were made together in a scratch copy, and all 128 claims were still proved. The tests
weren't run on it. README.md now says that these jobs aren't proved.
- Tab is read as Z, so a key other than Z skips.
- R draws a new seed.
- Strength comes back a hundred times as fast.
- Each pool's percentage on the map is given another pool's fat.
- A run that ends during a skip opens on the scorecard. No test seems to look at that case either.

## 2027-01-09, of 1083807
**One bug found,** which needs a terminal that stalls. This review looked where the one above didn't.

### Bug: while the terminal takes no output, the run goes on unseen and can't be paused
- **Input.** Run `tmp/main --ladder 0 --seed 7` at 80 by 24, and press Enter. After one second, stop
  the terminal's output, as Scroll Lock or a congested link would. Either stop reading the
  pseudo-terminal, or call `tcflow(fd, TCOOFF)` on it. Press P at 0:03. Let the output through again
  20 seconds later, and press Enter.
- **Right answer.** The run goes on from 0:03 at the latest, with at least 4,976 eggs, as it does
  with no stall. README.md says that P pauses, and rule 5 of NOTES.md says that the flow never
  changes without five seconds' warning.
- **What it did.** It went on from 0:22, with about 4,820 eggs. The P had reached the program's input,
  but took effect only when the stall ended. Meanwhile the turbines started at 0:09 and stopped at
  0:21, and neither notice was ever sent to the terminal. She was resting, so that's the least that
  such a stall costs. It happened every time, with both kinds of stall. Esc and Ctrl-C also wait for
  the stall to end.

### What else was tried
- The built program's clock, with 0, 30 and 100 keys a second, at 80 by 24 and 240 by 67. It kept
  real time. Pausing and going on many times a second never made it run fast.
- Four signals, each of which put the terminal back, and a hangup. Sizes from 0 by 0 to 1,000 by
  500, four other values of `TERM`, `NO_COLOR`, pipes, modified and invalid keys, and odd spellings
  of the options. Nothing panicked.
- The guide as it's drawn, against pressing Space, on 20,099 frames of random play. `●` always
  cleared the wall, and `×` never did. She was in all 209,701 frames, at eight sizes that include
  both sides of the zoom, with skips and trips back down the ladder.
- Whether she can get trapped. From 3,875 places where random keys had left her, the test pilot
  always reached the lake.
- Entering the lake, going back down three pools and starving. The map and the scorecard added up,
  and had no route for the walls that she'd come back through.

### Smaller things
- README.md says to start a leap "about four rows down", which is right only at the normal size.
  From 128 by 44, it's about eight. Holding still in the fourth row there, on ladder 0, no leap
  cleared walls 2 to 8, even the high ones in a full surge. The first cleared from one place in 49
  at best.
- The guide is blank when a leap wouldn't break the surface, though README.md and NOTES.md say that
  it shows there. In Tailrace that's nowhere with a full sprint, 45% of the places tried with a fifth
  of one, and everywhere with none. A tired player may think that G has hidden it.
- Play sends about 140 KB a second at 80 by 24, and slows down on a link that carries less. At 60 KB
  a second, it ran at about half speed.
