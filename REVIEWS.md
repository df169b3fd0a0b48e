# Reviews

## 2027-01-09, of 8ccfc3c
**No bug found in the program.**

### What was tried
- Par on 600,000 pairs of ladder and seed, including ladder 0 and the largest numbers. She always
  reached the lake, with 3,159 eggs at least and 3,696 on average, and took 12 ms at most.
- 1,500 runs of par's keys and then random held keys, 5 million ticks in all, each through to its map
  and scorecard. Nothing panicked, every route was the one that she took, and no flight lasted over
  27 ticks. She was in every frame that was sampled, at 80 by 24 and at 128 by 44.
- The built program in a terminal: Z up to a notice, Ctrl-Z and a stop during a notice, shrinking the
  screen during play and while suspended, 400 by 120, repeated keys, a paste, Esc with 24 different
  keys right behind it, the largest ladder, bad options, and no terminal at all.

### For the owner to decide
1. **Z often doesn't finish a rest.** This is the open question in NOTES.md, and it's deliberate. Play
   the ticket's case 1 (ladder 0, seed 6) after first waiting 100 ticks. At tick 150 the gauge says
   "Resting" with 73% of her sprint. The ticket has Z go to tick 217, but it does nothing, since a
   notice is up. After waiting 60 ticks instead, it stops at tick 136 and not 177. Over the ticks of
   par's rests, Z did nothing on 46%, and stopped at a notice on another 22%. No egg is lost.

### Smaller things
- README.md says "The high walls need a surge", but The Cauldron's 80 cm wall on ladder 0 doesn't.
  Par leaps it in calm water with 102 of seeds 0 to 199. A player who believes that waits for nothing.
- With 16 colors (`TERM=xterm`), slack water, the eddy and the surface run are all the same blue, so
  "the darkest water" is no guide to where to rest. The specks still tell them apart.
- Twice in those 5 million ticks, a splash was so gentle that the gauge said "Resting" for a tick that
  was paid for as "Leaping".

### What's called proved
These five slips were made together in a scratch copy, and all 128 claims were still proved. The tests
weren't run on it. README.md now says that these jobs aren't proved.
- Tab is read as Z, so a key other than Z skips.
- R draws a new seed.
- Strength comes back a hundred times as fast.
- Each pool's percentage on the map is given another pool's fat.
- A run that ends during a skip opens on the scorecard. No test seems to look at that case either.
