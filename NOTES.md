# Notes

## Open questions
None.

## Rules that must always hold
- **Fat.** My fat only falls. Nothing that I do in a run brings any back.
- **Effort.** I pay for my speed through the water, not over the ground, and never for less than the
  water that goes past me. Holding still in a jet costs as much as swimming that fast in a pond.
- **Rest.** I rest when I'm in the water and my speed through it is 0.3 m/s or less. My sprint
  strength comes back then, and only then, and I can't sprint without it. Once a tick has been paid
  for, the gauge says "Resting" only if that tick really was rest.
- **Leaps.** My leap is my own speed plus the current where I take off.
- **Concrete.** I never end up inside it.
- **Warnings.** The flow never changes without five seconds' warning, and the warning is true.
- **The closing screen.** It accounts for all of my fat, each part under what I was really doing,
  and for every egg, mine and par's. More fat never means fewer eggs.
- **Ladders.** A ladder's number alone decides its pools, and the seed alone decides the turbines.
  Every ladder can be climbed whatever the turbines do: each wall can be leaped, and each opening
  passed, at some flow.
- **Par.** It's a run that I could really have played: the same keys, on that ladder and seed, lay
  exactly those eggs. Nothing that I do changes it. She presses one key a tick at most, knows of no
  flow change before its notice, and always reaches the lake.
- **Skipping.** Any run in which I use Z is one that I could have played by waiting, so it never
  gains or loses me an egg. The tick that a skip ends on is shown for a whole tick's time. When Z
  has nothing to skip, it does nothing, then or later.
- **Stalls.** The run never goes on while my terminal takes no output, so a stall never costs me a
  warning. The clock stops one tick at most past the last picture that the terminal took. A picture
  that was held up for a tick's time or more is then shown for at least a whole tick, and play goes
  on at the usual pace. Keys wait, even Ctrl-C, and then act in order. The game only learns of a
  stall from its next picture, so a key that comes before that acts at once, even Z.
- **Small screens.** Nothing that I press on a screen that's too small changes my run or its closing
  screen, then or later. Even Ctrl-Z does nothing there.
- **Scores.** The same keys at the same ticks always lay the same eggs, mine and par's, from one
  version of the game to the next. Players compare scores, so a ladder's pools must never change.

## Other rules
### Swimming
- In the water, her speed is the faster of how hard she swims and how fast the water goes past her,
  given how she really moved in that tick. It's rounded down to 2 cm/s. That one speed sets her fat,
  decides whether she rests or tires, and is on the gauge. So pushing against concrete in still
  water costs.
- Effort grows with the square of her speed, on top of a cost of living. Doing nothing starves her
  in 10:25. The air costs only that much.
- She tires above 1.2 m/s. Full strength lasts about a second of sprinting, and takes 12.5 seconds
  to regain.
- With strength, she can hold against 1.6 m/s, and without it 1.2 m/s. Faster water sweeps her back,
  even through an opening into the pool below. The first pool's downstream end is closed.
- Only a leap breaks the surface. It always aims upstream, though with no run-up she may still be
  drifting back as she takes off. Up and down aim a sprint a little, but not a leap. Turning back
  breaks off either one.
- Gravity is about two thirds of Earth's. She bounces off a wall's face, and skids over its top at
  0.8 m/s or more.

### The water
- No turbines, one or two give 100%, 140% or 180% of the calm flow. They change every 8 to 12
  seconds, and swing from none to both and back.
- Every ladder but 0 has eight differently named pools. Each has a wall of 60, 80 or 100 cm, a calm
  jet of 0.6 to 1.9 m/s, and its own upwelling and eddy. At least three, including the first, have a
  60 cm wall and a jet of 1.5 m/s or more. At least three have a higher wall and a jet of 0.9 m/s or
  less.

### During a run
- The gauge tells of the tick that she has just paid for, so the one that takes the last of her
  strength still says "Sprinting" or "Leaping".
- She's "Slowing" when a sprint or the run-up to a leap ends in the water, for whatever reason, and
  on the tick of every splash, however gentle. That ends on the first other tick on which she's slow
  enough to rest, or is within 4 cm/s of the speed and direction that her stroke or holding still
  calls for. A stroke doesn't cut it short, but a new sprint or leap does.
- When she isn't sprinting, leaping or slowing, she's "Resting" if she's slow enough, and otherwise
  "Swimming" during a stroke and "Holding still" between strokes.
- The leap guide does show while she's slowing. Its single × is in the column of her middle, in the
  row just above the water. Starting over leaves it hidden or shown.
- With 16 colors, slack water is blue, an upwelling green and other water cyan, which is bright where
  it's fast enough to tire her. Specks are cyan on the blue, and black elsewhere.

### After a run
- Running out of fat ends the run with no eggs. Otherwise they're in proportion to the fat that's
  left, up to 5,000. The meter that she swims into the lake counts toward the last pool.
- The closing screen comes up within half a second of either ending, and always opens on the map.
  Both of its pages give par, and how far behind or ahead of it I am.
- The map puts her fat under the gauge's words, except that the air counts as "Leaping", and slowing
  counts as the sprint or the leap before it.
- The map's shares are whole percentages that add up to 100. What's left over is rounded to the
  nearest. The rest are rounded up or down, and what burned more never gets a smaller share.
- On the scorecard, a pool costs the fat that the map records there, rounded up or down to whole
  eggs, so that each fish's costs add up to 5,000 less what she lays. The largest fractions are
  rounded up, the first pool's on a tie.
- The difference is my cost less par's, so "+12" is 12 eggs lost. A wall that isn't behind me has "-"
  for my route and the difference, even if I was once past it. A pool that I never entered also has
  "-" for my cost. The last row's difference is that of the two totals, even if I starved.
- Of the rows that have a difference, the one where I lost most is marked, the first on a tie. With
  no loss, none is.
- Over seeds 1 to 100, par averages at least 3,450 eggs on ladder 0. Over ladders 1 to 100, with seed
  7, she goes under at least one wall in eight, and averages more than she would by leaps alone.
- Nothing is saved between runs.

### Keys and options
- L picks a different ladder from 1 to 999,999. On the title screen it keeps the seed and waits, and
  on the closing screen it starts a run with a new seed. Enter and R keep the ladder. The title,
  pause and closing screens show both numbers.
- `--ladder` takes and refuses the same values as `--seed`.
- Alt and any key counts as Esc, since a terminal sends the same for Esc and a quick second key.
  That goes by how soon the second was pressed, however late the game gets to them.
