# Notes

## Open questions
The spec is a short brief, so these were decided here. The owner may want another answer.

- **Should the square survive a restart?** The spec doesn't ask for it, so nothing is saved.
- **Are names private?** No. The players are friends, so anyone may use a name that isn't in the
  square just now, and gets its credits.
- **How dry is dry?** Not one drop from the first step to the last. The door that someone sets out
  from counts as shelter, though the one that they reach doesn't. With random building, about 4% of
  credits are for people who set out with a drop in their cell.
- **Does a canopy earn credits if the town's already shelters that spot?** Yes. With random
  building, about 45% of credits are for walks that the town's umbrella covered all the way. Only
  the lowest canopy could count instead, or only steps that the town's doesn't cover.
- **What if two folded umbrellas want one cell?** The second plan is refused until the first opens.
  They could share the cell instead, with each getting its own tip's runoff.
- **Should old names make way for new ones?** No. Once 10,000 names have credits, newcomers have to
  borrow one of them until the server restarts.
- **Can the town's own umbrella fall?** Yes. Its mast is a joint like any other, and the town then
  puts up a new one.
- **What frees a rib tip?** The spec has only snapping, and a light contraption could fill all the
  room and never snap. So joints rust, and nobody can take an umbrella down.

## Rules that must always hold
1. Every drop that has fallen is on a canopy, in the air or on the ground, and the counts add up.
2. A joint snaps only when the load it carries exceeds its strength.
3. When a joint snaps, everything attached beyond it falls, and nothing else does. Nothing is left
   hanging in the air.
4. A folded umbrella springs open when enough water has landed on it, and never before.
5. A rib tip holds one umbrella. Nobody's umbrella is replaced by someone else's.
6. I get one credit for each pedestrian that my umbrellas helped to keep dry, none for one who got
   wet, and I never lose a credit.

## Other rules
- A tick is half a second. In one, a drop falls a row and a pedestrian takes a step. The game goes
  on while nobody is connected, and an absent builder's umbrellas still earn credits.
- A drop wets a pedestrian if it's on their head or feet after a step, or if it was just in front of
  their face and the wind blew it at them.
- A joint at a rib tip loses 1 of its strength every ten ticks. The mast doesn't rust.
- If several joints are overloaded, an outer one snaps before those that carry it, and the loads are
  then worked out again. The water on what falls is spilled into the air.
- The town's new umbrella goes up, already open, once the wrecks are cleared 24 ticks later.
- A folded umbrella's weight is at its joint, and the wind has no hold on it. It keeps the space
  that it will open into, and nothing can be fixed to it yet.
- A folded umbrella sits in the cell just past its rib tip. Where two tips face each other across
  one cell, it gets the runoff from both, and a plan for the other tip is refused until it opens.
- A canopy has to fit inside the picture, be above people's heads, and leave a free cell between
  itself and its neighbors. Stems may cross anything.
- A new umbrella gets the lowest free number, so numbers are used again after a fall.
- Rain also falls just outside the picture, and those drops are in the counts.
- A name is 1 to 16 ASCII letters or digits, and is turned to lower case. Anything else in place of
  a name ends the connection, and so does a minute's silence there or in the middle of a line, or a
  line of more than 256 bytes.
- A player who has output waiting and reads none of it for a minute is disconnected.
- Once 10,000 names have credits, only those names are let in.
- News begins with `* `. A player who falls more than 1,000 notices behind is told that they missed
  some.
