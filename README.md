# Up the Fish Ladder

This is a game for the terminal, in which you swim a salmon up eight pools and past a dam. All that
she does burns fat, which never comes back, and the fat that she has left a meter into the lake
becomes eggs. Your aim is to lay as many as you can, by resting in slack water and timing her leaps
and sprints to the surges from a power station. A run takes two or three minutes.

## Build it and play a run
You need Stet's toolchain, and a terminal with at least 80 columns and 24 rows. In this folder, run:

    stet build
    tmp/main --seed 7

1. Press Enter to start. She's resting at the foot of Tailrace, the first pool.
2. Hold D to swim toward the wall. Halfway there, a guide starts to show where a leap would go.
3. Press Space as soon as the guide turns from `×××` to `●●●`. She clears the wall, and the top row
   says "Alder Pool".
4. Rest in the dark water when her sprint is low, and pass the other seven walls.

The closing screen then maps where her fat went, and compares her eggs with par. Par for this run is
3,737 eggs.

The seed sets the turbines' schedule, and is drawn at random if you leave it out. For other pools,
add an option such as `--ladder 12`. Ladder 0 is the original, and the default.

| Key | What it does |
|-|-|
| Arrows or WASD | Swim a stroke. Between strokes she holds still against the current. |
| Space | Leap. |
| F | Sprint ahead. Press it again to keep going. |
| Z | Skip a rest. |
| G | Hide or show the leap guide. |
| P, Esc or Q | Pause, and show the help. From there, Enter goes on, R starts over and Q quits. |
| L | On the title or closing screen, pick another ladder at random. |
| Tab | On the closing screen, switch between the map and the scorecard. |

## Play it well
There are two ways past each wall. **To go over,** start rested and just short of the green
upwelling, four rows down, or eight from 128 by 44. A 100 cm wall may take one row more. Leap when
the guide turns to `●●●`. Calm water is enough for every 60 cm wall, and for The Cauldron's 80 cm on
ladder 0. Every other wall needs a surge, and one to 180% is always enough.

**To go under,** rest in the corner above the opening, drop into the jet when the turbines are off,
and sprint. The darkest water is slack enough to rest in, and riding an eddy (`›`) costs little.
Leaning on a wall or the surface saves nothing, since she still pays for the water that goes past
her.

**The leap guide** shows from the middle of a pool to 60 cm short of the wall, and not during a
sprint or a leap. It's a single `×` above her if no part of a leap would show above the water, as
when she's too tired. A few leaps from further back, or out of a sprint, clear the wall without it.

**Z** saves your time, and none of hers. While the gauge says "Resting", it moves the run on to when
her sprint is full or she stops resting, just as if you'd waited. It never skips a warning from the
station: it stops when a notice goes up, and does nothing until that has come true.

**Par** is what a careful fish lays on the same ladder with the same seed, using your keys and
seeing only the notices that you see. She rests at the foot of each pool until her sprint is full.
Then she leaps if the water allows it, goes under if the jet is gentle and no full surge is
announced, and otherwise waits. She averages about 3,700 eggs. To beat her, rest less. The scorecard
says what each pool cost each of you, and marks where you lost most.

## Your terminal
The picture is twice as large from 128 by 44. On a screen that's too small, the game pauses, and
takes only Q and Ctrl-C.

While the terminal takes no output, as with Scroll Lock or a congested link, the run stands still and
your keys wait. A slow link slows the game. The game can't know about output that a link has taken
and not yet shown, so the run can be ahead of your screen by as much as the link holds.

## What's proved
A run moves in ticks of a twentieth of a second. These rules are proved for every tick of every run,
on every ladder, unless the game panics.

- Her fat never rises. In the water she pays for one speed, which is the faster of how hard she swims
  and how fast the water goes past her, rounded down to 2 cm/s.
- Her strength comes back when that speed is 0.3 m/s or less, and only then. She can't start a sprint
  or a leap without it.
- A leap takes off with her own velocity plus the current, and no tick ends with her inside concrete.
- The turbines change only when a five-second notice runs out, and as that notice said.
- All of her fat is either left or recorded, and each tick's is recorded for the pool that she's in.
  The lake counts as the last pool.
- She lays eggs if she gets a meter into the lake with fat left, and only then. Of two finished runs,
  the one with more fat never lays fewer.
- The map's percentages add up to 100 with what's left over, and the scorecard's costs add up to the
  eggs that weren't laid.
- A skip gives the very same run as waiting, and never passes over any of a notice.
- The timer never moves a run on during a pause, or while the game knows that a picture is waiting
  for the terminal. No key changes the run while the game knows that the screen is too small.
- Par depends on the ladder and the seed alone, and a change that hasn't been announced makes no
  difference to the keys that she picks next.

`stet prove` checks these, and `stet prove --list-claims` lists them with the smaller ones.

## What's only tested
- The proofs stop short of the terminal. Reading your keys, noticing a stall or a resize, and all
  that's drawn are only tested, including every number and word on the screen.
- It isn't proved that every ladder can be climbed on every schedule. A test pilot and par climb
  generated ones, and the pilot passes every wall and opening that a ladder can have.
- The amounts are only tested, such as what keeping still costs, how fast her strength comes back
  and how high she leaps. So is the rule that she's never fast enough to pass through a wall.
- It's only tested that the closing screen gives each pool and each activity its own fat, and that
  par's keys lay par's eggs when they're typed in.
- Tests play the first leap above, and try the advice on going over at both sizes, in every pool
  that a ladder can have.

`stet test --scripts` runs the tests. Arithmetic and indexes that aren't proved safe are checked as
the game runs. So are the ranges of each pool's wall and currents, that she starts in the water, and
that the amounts behind the percentages add up to all of her fat.

To work on the game, start with AGENTS.md, which says where things are, and NOTES.md, which has its
rules.
