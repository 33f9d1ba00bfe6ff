# Notes

## Open questions
The spec is a short brief, so these were decided here. The owner may want another answer.

- **Should the square survive a restart?** The spec doesn't ask for it, so nothing is saved.
- **Are names private?** No. The players are friends, so anyone may use a name that isn't in the
  square just now, and gets its credits.
- **How dry is dry?** Not one drop on the whole walk.
- **Can the town's own umbrella fall?** Yes. Its mast is a joint like any other, and the town then
  puts up a new one.

## Rules that must always hold
1. Every drop that has fallen is on a canopy, in the air or on the ground, and the counts add up.
2. A joint snaps only when the load it carries exceeds its strength.
3. When a joint snaps, everything attached beyond it falls, and nothing else does. Nothing is left
   hanging in the air.
4. A folded umbrella springs open when enough water has landed on it, and never before.
5. A rib tip holds one umbrella. Nobody's umbrella is replaced by someone else's.
6. I get one credit for each pedestrian that my umbrellas helped to keep dry, none for one who got
   wet, and I never lose a credit.
