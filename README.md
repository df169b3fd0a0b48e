# Up the Fish Ladder

A game for the terminal. Swim a salmon up eight pools and past a dam, resting in slack water and
timing her sprints to the power station's surges. The fat that she has left at the lake becomes
eggs, and a map shows where the rest went. A run takes two or three minutes.

    stet build
    tmp/main
    tmp/main --seed 7    # the same turbine schedule every time

It needs 80 columns and 24 rows, and draws twice as large from 128 by 44.

| Key | What it does |
|-|-|
| Arrows or WASD | Swim a stroke. Between strokes she holds still against the current |
| Space | Leap |
| F | Sprint ahead. Press it again to keep going |
| G | Hide or show the leap guide |
| P, Esc or Q | Pause, and show the help. From there, Enter goes on, R starts over and Q quits |

There are two ways past each wall. **To go over,** start about four rows down and just short of the
green upwelling, and leap when the guide turns to `●●●`. The high walls need a surge. **To go
under,** rest in the corner above the opening, drop into the jet when the turbines are off, and
sprint. The darkest water is slack enough to rest in, and riding an eddy (`›`) costs little.

## What's proved
These hold for every step of every run, unless that step panics.

- Fat never rises. Each step in the water costs what her speed through the water says, and faster
  never costs less. To hold still in open water, she has to match the current exactly.
- Strength comes back whenever she rests in the water, and at no other time. With none left, a
  sprint or a leap stops.
- She takes off with her own velocity plus the current at that place and moment. After that, only
  gravity changes her flight until she meets concrete or water.
- The turbines change only when a five-second notice runs out, and as that notice said. The flow
  only moves toward what the running turbines call for, and has settled before the next notice.
- The fat that's left and the fat that's recorded for the map add up to what she started with. More
  fat never means fewer eggs.
- She's never inside a wall or the floor. Where those are is only tested.

## What's only tested
The shape of the currents, the keys, and all that's drawn, including the notices and the map. A test
pilot shows that the ladder can be climbed by leaps alone and by the openings alone, on generated
turbine schedules. Arithmetic and indexes that aren't proved safe are checked at run time.
