# Notes

## Open questions
SPEC.md is a brief, so these were decided without the owner.

- **Do the turbines raise or lower the flow in the ladder?** Here they raise it. A surge makes the
  low openings harder and the walls easier, so there's something to time either way.
- **What happens when the fat runs out?** The run ends with no eggs, and still shows its map.

## Rules that must always hold
1. My fat only falls. Nothing that I do in a run brings any back.
2. I pay for my speed through the water, not over the ground. Holding still in a jet costs as much
   as swimming that fast in a pond.
3. My sprint strength comes back when I rest, and only then. I can't sprint without it.
4. My leap is my own speed plus the current where I take off.
5. The flow never changes without five seconds' warning, and the warning is true.
6. The map at the end accounts for all the fat that I burned, and more fat never means fewer eggs.
7. I never end up inside the concrete, and the ladder can be climbed whatever the turbines do.
