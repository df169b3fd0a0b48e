# Up the Fish Ladder

A game for the terminal. Swim a salmon up eight pools and past a dam, resting in slack water and
timing her sprints to the power station's surges. The fat that she has left a meter into the lake
becomes eggs, and a map shows where the rest went. Each ladder has a par to beat. A run takes two or
three minutes.

    stet build
    tmp/main
    tmp/main --seed 7       # the same turbine schedule every time
    tmp/main --ladder 12    # other pools. Ladder 0 is the original, and the default

It needs 80 columns and 24 rows, and draws twice as large from 128 by 44. On a screen that's too
small it pauses, and takes only Q and Ctrl-C.

While the terminal takes no output, as with Scroll Lock or a congested link, the run stands still and
your keys wait. A slow link slows the game. The game can't know about output that a link has taken
and not yet shown, so the run can be ahead of your screen by as much as the link holds.

| Key | What it does |
|-|-|
| Arrows or WASD | Swim a stroke. Between strokes she holds still against the current |
| Space | Leap |
| F | Sprint ahead. Press it again to keep going |
| Z | Skip a rest, until her sprint is full |
| G | Hide or show the leap guide |
| P, Esc or Q | Pause, and show the help. From there, Enter goes on, R starts over and Q quits |
| L | On the title or closing screen, pick another ladder at random |
| Tab | On the closing screen, switch between the map and the scorecard |

There are two ways past each wall. **To go over,** start rested and just short of the green
upwelling, four rows down, or eight from 128 by 44. A 100 cm wall may take one row more. Leap when
the guide turns to `●●●`. Calm water is enough for every 60 cm wall, and for The Cauldron's 80 cm on
ladder 0. Every other wall needs a surge, and one to 180% is always enough.

**To go under,** rest in the corner above the opening, drop into the jet when the turbines are off,
and sprint. The darkest water is slack enough to rest in, and riding an eddy (`›`) costs little.
Leaning on a wall or the surface saves nothing, since she still pays for the water that goes past
her.

The leap guide shows from the middle of a pool to 60 cm short of the wall, and not during a sprint
or a leap. It's a single `×` above her if she's too tired to break the surface. A few leaps from
further back, or out of a sprint, clear the wall without it.

**Z** saves your time, and none of hers. While the gauge says "Resting", it moves the run on to when
her sprint is full or she stops resting, just as if you'd waited. It never skips a warning from the
station: it stops when a notice goes up, and does nothing until that has come true.

**Par** is what a careful fish lays on the same ladder with the same seed, using your keys and
seeing only the notices that you see. She rests at the foot of each pool until her sprint is full.
Then she leaps if the water allows it, goes under if the jet is gentle and no full surge is
announced, and otherwise waits. She averages about 3,700 eggs. To beat her, rest less. The scorecard
says what each pool cost each of you, and marks where you lost most.

## What's proved
A run moves in ticks of a twentieth of a second. What's proved holds for every tick of every run, on
every ladder, unless the game panics.

The proofs are about the game's rules, and stop short of the terminal. **Reading which key you
pressed is only tested, and so is all that's drawn,** including every number and word on the screen.

| | Proved | Only tested |
|-|-|-|
| Time | The timer moves a run on by one tick at a time, and never during a pause. Only a tick changes her fat, her strength, her place or the station, unless you start over | That the timer does run |
| Stalls | The timer never moves a run on while the game knows that a picture is waiting for the terminal | That it does know, that keys wait and aren't lost, and that play goes on at the usual pace |
| Skipping | Only Z skips, and only during play. A skip gives the very same run as waiting, so it never gains or loses an egg. It ends on the first tick when her sprint is full, she isn't resting, a notice is up or the run is over. It never skips any of a notice, or a change of the turbines | That Z does start a skip, and that the next tick comes a whole tick's time later |
| Small screens | Under 80 by 24, the game pauses, and no key changes the run, the ladder or which screen is up | That the game is told the terminal's true size, and that only Q and Ctrl-C quit |
| Fat | It never rises. A tick in the water costs by her speed, and faster never costs less. A tick in the air costs the same as keeping still in still water | How much keeping still costs |
| Swimming | Her speed in the water is the faster of how hard she swims and how fast the water goes past her, rounded down to 2 cm/s. So she never pays for less than that water, whatever she leans on. In open water she moves by her own swimming plus the current, so to hold still she has to match the current | What each key makes her do, and how she moves along concrete or the surface |
| Strength | It comes back when her speed in the water is 0.3 m/s or less, and only then. Once she has paid for a tick, she only counts as resting if that tick was rest, whatever you press. It falls when she's faster than she can keep up, and only then. With none left, a sprint or the run-up to a leap ends, and no key starts one. In the water, any strength is enough to start one | How fast it comes back and falls, which speed tires her, how fast a sprint goes, and that she loses that speed after it |
| Slowing | She starts slowing when a sprint or a run-up ends in the water, or a leap splashes down. That lasts until she's slow enough to rest, comes to the speed that she's aiming for, or sprints or leaps again. But the tick of a splash always counts as slowing, however gentle it is. A stroke doesn't cut it short | Which speed a stroke or holding still aims for |
| Leaps | She takes off with her own velocity plus the current at that place and moment. After that, only gravity changes her flight until she meets concrete or water | How high she gets, bounces, skids and splashes, and that she's soon back in the water |
| Notices | The turbines change only when a five-second notice runs out, and as that notice said. The flow only moves toward what the running turbines call for, and has settled before the next notice | The three flows, and how often they come round |
| The map | All of her fat is either left or recorded. Each tick's fat is recorded for the pool that she's in, and the lake counts as the last pool. Sprints and the slowing after them go under "Sprinting", and leaps and the slowing after them under "Leaping". Any other tick goes under "Resting" if she's slow enough to rest. Nothing else goes under those three | Which square of a pool the fat goes in, and whether the other ticks are "Swimming" or "Holding still" |
| Percentages | With "Left over", the pools' add up to 100, and so do the activities'. A larger amount of burned fat never gets a smaller percentage | That each pool and each activity is given its own fat, and that each percentage is within a point of the truth |
| Eggs | She lays eggs if she gets a meter into the lake with fat left, and only then. They're in proportion to that fat. Of two finished runs, the one with more fat never lays fewer | |
| Concrete | She's never inside a wall or the floor, or past the closed end. Each pool is a wall's height above the one before | That she's never fast enough to pass through a wall in one tick, and the slope of the floor |
| Currents | At any flow, both top corners of each pool are slack enough to rest in, and its jet fills its opening | The upwellings, the eddies and how a jet spreads |
| Seeds | The same ladder and seed always start the same run, and the seed alone decides how the station starts | That it alone decides the turbines from then on. That R keeps the seed, and that `--ladder`, `--seed`, Enter and L start the right run |
| Ladders | Every ladder but 0 has eight differently named pools. At least three, including the first, have a 60 cm wall and a calm jet of 1.5 m/s or more. At least three have a higher wall and a calm jet of 0.9 m/s or less. L on the title or closing screen picks a different ladder from 1 to 999,999, and no other key changes the ladder | That on those ladders just the 60 cm walls can be leaped in calm water, that every wall can be leaped and every opening passed, and that ladder 0 plays as it always has |
| Par | It's worked out from the ladder and the seed alone. When she picks her next keys, a change that hasn't been announced makes no difference | That her keys lay her eggs when they're typed in, that she always reaches the lake, her averages, and how long she takes to work out |
| The scorecard | For a finished run, yours or par's, the pools' costs add up to 5,000 less the eggs that were laid. Each cost is the fat that's counted for that pool, rounded up or down to whole eggs, and a pool with none has no cost. The pool that's picked for the mark has the greatest loss to par, and is the first on a tie. With no loss, none is picked | That each pool is given its own fat, how each loss is worked out, and that the closing screen opens on the map |

## How it's tested
The gauges and the notices on the screen are compared with the run at every tick, and every
square, share and bar of the report with what was recorded. The help's advice on fat and strength is
tried in every pool. A test pilot shows that generated ladders can be climbed by leaps, by the
openings and by mixes of the two, on generated turbine schedules. It also leaps every combination of
wall, upwelling and eddy that can be drawn, and swims through every jet. That every ladder can be
climbed on every schedule, by the pilot or by par, isn't proved.

The advice above on going over is tried at both sizes, in every pool that a ladder can have. The
whole program is run on a terminal that stalls at random, and has to send it every tick's picture.
Each cell of the picture is also checked as a terminal with 16 colors is sent it.

## What's checked at run time
Arithmetic and indexes that aren't proved safe, that she starts in the water, that each pool's wall,
jet, eddy and upwelling are within their ranges, and that the amounts behind the report's
percentages add up to all of her fat.
