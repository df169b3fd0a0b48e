# Notes

## Open questions
None.

## Rules that must always hold
1. My fat only falls. Nothing that I do in a run brings any back.
2. I pay for my speed through the water, not over the ground. Holding still in a jet costs as much
   as swimming that fast in a pond. Wherever I am in the water, I never pay for less than the water
   that goes past me, and I never regain strength while it goes past faster than 0.3 m/s.
3. My sprint strength comes back when I rest, and only then. I can't sprint without it.
4. My leap is my own speed plus the current where I take off.
5. The flow never changes without five seconds' warning, and the warning is true.
6. The closing screen accounts for all of my fat, each part under what I was really doing, and more
   fat never means fewer eggs.
7. I never end up inside the concrete, and every ladder can be climbed whatever the turbines do.
8. Nothing that I press on a screen that's too small changes my run or its closing screen.
9. A ladder's number alone decides its pools, and the seed alone decides the turbines.
10. Par is a run that I could really have played: the same keys, on that ladder and seed, lay exactly
    those eggs. Nothing that I do changes it. She presses one key a tick at most, knows of no flow
    change before its notice, and always reaches the lake.
11. The scorecard accounts for every egg, mine and par's.
12. Skipping never gains or loses me an egg. Any run in which I use Z is one that I could have played
    without it, by waiting.
13. The run never goes on while my terminal takes no output, so a stall never costs me a warning.
14. Once she has paid for a tick, the gauge says "Resting" only if that tick really was rest.
15. The same keys at the same ticks always lay the same eggs, mine and par's, from one version of the
    game to the next.

## Other rules
- In the water, her speed is the faster of how hard she swims and how fast the water goes past her,
  given how she really moved in that tick. It's rounded down to 2 cm/s. That one speed sets her fat,
  decides whether she rests or tires, and is on the gauge. So pushing against concrete in still
  water costs, and so does leaning on it in a current.
- She rests at 0.3 m/s through the water or less, and tires above 1.2 m/s. Full strength lasts about
  a second of sprinting, and takes 12.5 seconds of rest to regain.
- Effort grows with the square of her speed, on top of a cost of living. Doing nothing starves her
  in 10:25. The air costs only that much, and isn't rest.
- With strength, she can hold against 1.6 m/s, and without it 1.2 m/s. Faster water sweeps her back,
  even through an opening into the pool below. The first pool's downstream end is closed.
- Only a leap breaks the surface. It always aims upstream, though with no run-up she may still be
  drifting back as she takes off. Up and down aim a sprint a little, but not a leap. Turning back
  breaks off either one.
- Gravity is about two thirds of Earth's. She bounces off a wall's face, and skids over its top at
  0.8 m/s or more.
- The turbines raise the flow: no, one or two give 100%, 140% or 180% of it. They change every 8 to
  12 seconds, and swing from none to both and back.
- Running out of fat ends the run with no eggs, and still shows its map.
- Eggs are in proportion to the fat that's left, up to 5,000. The run ends a meter into the lake,
  and that meter counts toward the last pool on the map.
- The report's shares are whole percentages that add up to 100. What's left over is rounded to the
  nearest. The rest are rounded up or down, and what burned more never gets a smaller share.
- When a sprint or the run-up to a leap ends in the water, for whatever reason, and when a leap
  splashes down, she's "Slowing". The tick of a splash always says so, however gentle it is. Apart
  from that tick, slowing ends on the first on which she's slow enough to rest, or has come to the
  speed that her stroke or holding still calls for. That includes its direction, and is to within
  4 cm/s, which is under half a step of the gauge. A stroke doesn't cut it short, but a new sprint
  or leap does. The account puts that fat under "Sprinting" after a sprint, and under "Leaping"
  after a leap or its run-up.
- The gauge tells of the tick that she has just paid for, so the one that takes the last of her
  strength still says "Sprinting" or "Leaping".
- When she isn't sprinting, leaping or slowing, she's "Resting" if she's slow enough to rest, and
  otherwise "Swimming" during a stroke and "Holding still" between strokes. The air counts as
  "Leaping".
- While the gauge says "Resting", her sprint isn't full and no notice is up, Z moves the run on at
  once to the first tick when one of those is no longer so, or the run ends. The next tick comes a
  whole tick's time later. At any other time Z does nothing, then or later. So it never skips any of
  a notice.
- In a stall, the clock stops one tick at most past the last picture that the terminal took. A
  picture that was held up for a tick's time or more is then shown for at least a whole tick, and
  play goes on at the usual pace. Keys wait for the stall to end, even Ctrl-C, and then act in order.
  The game only learns of a stall from the next picture, so a key that comes before that acts at
  once, even Z.
- Alt and any key counts as Esc, since a terminal sends the same for Esc and a quick second key.
  In a stall too, that goes by how soon the second was pressed.
- The leap guide shows from the middle of a pool to 60 cm short of the wall, and not during a sprint
  or a leap. It does show while she's slowing. A few leaps clear the wall without it.
- If no part of the leap would show above the water, the guide is one × in the column of her middle,
  in the row just above the water.
- With 16 colors, slack water is blue, an upwelling green and other water cyan, which is bright where
  it's fast enough to tire her. Specks are cyan on the blue, and black elsewhere.
- Starting over leaves the leap guide hidden or shown.
- A terminal that's too small pauses the game, so that no notice can be missed. While it's too
  small, Q and Ctrl-C quit, and every other key does nothing, then or later. That includes Ctrl-Z.
- `--ladder` takes and refuses the same values as `--seed`. Ladder 0 is the default, and the original.
- Every other ladder has eight differently named pools. Each has a wall of 60, 80 or 100 cm, a calm
  jet of 0.6 to 1.9 m/s, and its own upwelling and eddy. Every wall can be leaped, and every opening
  passed, at some flow. At least three walls can't be leaped in calm water, and have a jet of 0.9 m/s
  or less. At least three, including the first, are 60 cm, can be leaped in calm water, and have a
  jet of 1.5 m/s or more.
- On those ladders, every 60 cm wall can be leaped in calm water, and no higher one can. A ladder's
  pools must never change, since scores are compared by its number.
- L picks a different ladder at random, from 1 to 999,999. On the title screen it keeps the seed and
  waits. On the closing screen it starts a run with a new seed. During a run or a pause it does
  nothing. Enter and R keep the ladder. The title, pause and closing screens show both numbers.
- Par goes over or under each wall according to the water that she finds. Over seeds 1 to 100 she
  averages at least 3,450 eggs on ladder 0. Over ladders 1 to 100, with seed 7, she goes under at
  least one wall in eight, and averages more than she would by leaps alone.
- The closing screen comes up within half a second, and always opens on the map. Tab switches between
  that and the scorecard. Both give par, and how far behind or ahead of it I am.
- On the scorecard, a pool costs the fat that the map records there, rounded up or down to whole
  eggs, so that each fish's costs add up to 5,000 less what she lays. The largest fractions are
  rounded up, the first pool's on a tie.
- The difference is my cost less par's, so "+12" is 12 eggs lost. A wall that isn't behind me has "-"
  for my route and the difference, even if I was once past it. A pool that I never entered also has
  "-" for my cost. The last row's difference is that of the two totals, even if I starved.
- Of the rows that have a difference, the one where I lost most is marked, the first on a tie. With
  no loss, none is.
- Nothing is saved between runs.
