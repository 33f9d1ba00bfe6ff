# Notes

## Open questions
None.

## Rules that must always hold
1. Every drop that has fallen is on a canopy, in the air or on the ground, and the counts add up.
2. A joint snaps only when the load it carries exceeds its strength.
3. When a joint snaps, everything attached beyond it falls, and nothing else does. Nothing is left
   hanging in the air.
4. A folded umbrella springs open when enough water has landed on it, and never before.
5. A rib tip holds one umbrella. Nobody's umbrella is replaced by someone else's.
6. I get one credit for each pedestrian who arrives dry, and whom I sheltered at a step where the
   town's umbrella didn't. I get none for anyone else.
7. I never lose a credit.

## Other rules
- A tick is half a second. In one, a drop falls a row and a pedestrian takes a step. The game goes
  on while nobody is connected, and an absent builder's umbrellas still earn credits.
- Nothing is saved when the server stops.
- Dry means not one drop from the first step to the last. The door that someone sets out from is
  shelter, though the one that they reach isn't.
- A drop wets a pedestrian if it's on their head or feet after a step, or if it was just in front of
  their face and the wind blew it at them.
- A canopy shelters a step if it's open, and is between the pedestrian's head and the slanting rain
  in that tick's wind. The town's is judged in the same way. A step that the town's shelters makes
  nobody a helper, whether their canopy is above the town's or below it. One other step is enough,
  and no later step undoes it. Only helpers are thanked.
- A joint at a rib tip loses 1 of its strength every ten ticks. The mast doesn't rust, but it snaps
  like any other joint. Nobody can take an umbrella down.
- If several joints are overloaded, an outer one snaps before those that carry it, and the loads are
  then worked out again. The water on what falls is spilled into the air.
- A folded umbrella that falls may be drawn as an open wreck.
- The town's new umbrella goes up, already open, once the wrecks are cleared 24 ticks later.
- A folded umbrella's weight is at its joint, and the wind has no hold on it. It keeps the space
  that it will open into, and nothing can be fixed to it yet.
- A folded umbrella sits in the cell just past its rib tip. Where two tips face each other across
  one cell, it gets the runoff from both, and a plan for the other tip is refused until it opens.
- A canopy has to fit inside the picture, be above people's heads, and leave a free cell between
  itself and its neighbors. Stems may cross anything.
- A new umbrella gets the lowest free number, so numbers are used again after a fall.
- Rain also falls just outside the picture, and those drops are in the counts.
- A name is 1 to 16 ASCII letters or digits, and is turned to lower case. Anything else in place of
  a name ends the connection, and so does a minute's silence there or in the middle of a line, or a
  line of more than 256 bytes.
- Names aren't private. Anyone may use one that isn't in the square just now, and gets its credits.
- A player who has output waiting and reads none of it for a minute is disconnected.
- Once 10,000 names have credits, only those names are let in. A newcomer is told why, and may try
  another name on the same connection. Old names don't make way for new ones.
- Someone who is turned away from a full server is told so, and those in the square play on.
- News begins with `* `. A player who falls more than 1,000 notices behind is told that they missed
  some.
