# Up the Fish Ladder

A game for the terminal. Swim a salmon up eight pools and past a dam, resting in slack water and
timing her sprints to the power station's surges. The fat that she has left a meter into the lake
becomes eggs, and a map shows where the rest went. A run takes two or three minutes.

    stet build
    tmp/main
    tmp/main --seed 7    # the same turbine schedule every time

It needs 80 columns and 24 rows, and draws twice as large from 128 by 44.

| Key | What it does |
|-|-|
| Arrows or WASD | Swim a stroke. Between strokes she holds still against the current |
| Space | Leap |
| F | Sprint ahead. Press it again to keep going |
| G | Hide or show the leap guide |
| P, Esc or Q | Pause, and show the help. From there, Enter goes on, R starts over and Q quits |

There are two ways past each wall. **To go over,** start about four rows down and just short of the
green upwelling, and leap when the guide turns to `●●●`. The high walls need a surge. **To go
under,** rest in the corner above the opening, drop into the jet when the turbines are off, and
sprint. The darkest water is slack enough to rest in, and riding an eddy (`›`) costs little.

## What's proved
A run moves in ticks of a twentieth of a second. These hold for every tick and every key of every
run, unless it panics.

| | Proved | Only tested |
|-|-|-|
| Time | Each beat of the timer is one tick at most, and there are none during a pause. Short of starting over, no key by itself changes her fat, her strength, her place or the station | That the clock does run, and that a small screen pauses it |
| Fat | It never rises. A tick in the water costs by how fast she swims, and faster never costs less. A tick in the air costs the same as keeping still in still water | What the cost of living is |
| Swimming | In open water she moves by the velocity that she pays for plus the current, so to hold still she has to match the current. That isn't so when she's pressed against concrete or the surface | What each key makes her do, and how she moves along concrete or the surface |
| Strength | It comes back whenever she rests in the water, and at no other time. It falls just when she swims faster than she can keep up. With none left, a sprint or the run-up to a leap ends, and no key starts one. In the water, any strength is enough to start one | Which speeds those are, how fast a sprint goes, and that she slows down after it |
| Leaps | She takes off with her own velocity plus the current at that place and moment. After that, only gravity changes her flight until she meets concrete or water | Bounces, skids and splashes, and that she's soon back in the water |
| Notices | The turbines change only when a five-second notice runs out, and as that notice said. The flow only moves toward what the running turbines call for, and has settled before the next notice | The three flows, how often they come round, and the notice on the screen |
| The map | The fat that's left and the fat that's recorded add up to what she started with. Each tick's fat is recorded for the pool that she's in, or for the last one in the lake. The percentages add up to 100, and what burned more never gets a smaller one | Which square and activity it's put down to, that each percentage is within a point of the truth, and the map and account on the screen |
| Eggs | She lays some just if she gets a meter into the lake with fat left, in proportion to her fat. Of two finished runs, the one with more fat never lays fewer | The number on the screen |
| Concrete | She's never inside a wall or the floor, or past the closed end | That she's never fast enough to pass through a wall in one tick, the heights of the pools, and the slope of the floor |
| Currents | At any flow, both top corners of each pool are slack enough to rest in, and its jet fills its opening | The upwellings, the eddies and how a jet spreads |
| Seeds | A seed always starts the same run, including after R | That `--seed` and R pass on the right one |

## What else is only tested
All that's drawn. The gauges and the notices are compared with the run at every tick, and every
square, share and bar of the report with what was recorded. The help's advice on fat and strength is
tried in every pool. A test pilot shows that the ladder can be climbed by leaps, by the openings and
by mixes of the two, on generated turbine schedules. That isn't proved for every schedule.

## What's checked at run time
Arithmetic and indexes that aren't proved safe, that she starts in the water, and that the amounts
behind the report's percentages add up to all of her fat.
