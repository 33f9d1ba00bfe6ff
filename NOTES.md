# Notes

## Open questions
None.

## Rules that must always hold
1. Every drop that has fallen is on a canopy, in the air or on the ground, and the counts add up.
2. A joint snaps only when the load it carries exceeds its strength, both with braces counted.
3. When a joint snaps, everything attached beyond it falls, and nothing else does. Nothing is left
   hanging in the air.
4. A folded umbrella springs open when enough water has landed on it, and never before.
5. A rib tip holds one umbrella. Nobody's umbrella is replaced by someone else's.
6. I get one credit for each pedestrian who arrives dry, and whom I sheltered at a step where the
   town's umbrella didn't. I get none for anyone else.
7. I never lose a credit.
8. My braces in hand and on standing joints always add up to four. Only I or a fall can take one off.
9. A forecast accepts just the plans that `add` would.
10. `remove` itself takes down only the umbrella that it names, and only for its builder.
11. A refused `remove` changes nothing.
12. I never read a reply before the news of something that happened earlier, or after the news of
    something that happened later. No notice lands in the middle of a reply.
13. While I'm in the square, I get each notice that's meant for me exactly once and in order, unless
    I'm told that I missed some.
14. A full list of builders never shuts me out of my own credits, umbrellas or braces.

## Other rules
- A tick is half a second. In one, a drop falls a row and a pedestrian takes a step. The game goes
  on while nobody is connected, and an absent builder's umbrellas still earn credits.
- Nothing is saved when the server stops.
- Dry means not one drop from the first step to the last. The door that someone sets out from is
  shelter, though the one that they reach isn't.
- A drop wets a pedestrian if it's on their head or feet after a step, or if it was just in front of
  their face and the wind blew it at them.
- A canopy shelters a step if it's open, and is between the pedestrian's head and the slanting rain
  in that tick's wind. The town's is judged in the same way. A step that the town's shelters makes
  nobody a helper, whether their canopy is above the town's or below it. One other step is enough,
  and no later step undoes it. Only helpers are thanked.
- At every tenth tick of the game, each joint at a rib tip that has no brace just then loses 1 of its
  strength. Earlier rust stays under a brace. The mast doesn't rust, but it snaps like any other
  joint.
- `remove` is refused if there's no such umbrella, then if it isn't mine, then if it holds another,
  even a folded one of mine (rules 3 and 10), and then if its joint has anyone else's brace, even
  while they're away (rule 8). The refusal names the older umbrella that it holds, or the owner of the
  oldest such brace. It's never refused for what it does to the loads, which the next tick judges.
- An umbrella that's removed spills its water into the air, as one that falls does (rule 1), and
  leaves no wreck. My braces on its joint return to my hand. I keep my credits, and stay a helper of
  anyone whom it has sheltered.
- `brace` is refused if there's no such umbrella, then if I have none in hand, and then if the joint
  has three. It's never refused for its weight, so it can snap a joint below it at the next tick.
- `unbrace` is refused if there's no such umbrella, then if none of the braces there is mine, and
  then if that joint or one that carries it would be overloaded right now without the brace. That
  refusal names the outermost such joint, with its figures without the brace.
- The others hear of each `brace`, `unbrace` and `remove`. A refusal or a forecast changes nothing,
  and makes no news. No command is paced.
- Braces never wear out or lapse.
- After a "Crack!", each owner of braces that fell is told how many they get back, once for that
  snap. An owner who is away gets them back too, and isn't told.
- Braces catch no rain, give no shelter and earn no credit. The mast's `&` is at its foot, behind any
  pedestrian.
- `brace`, `unbrace` and `remove` read their number as `add` does, so `-1` is an umbrella that isn't
  there, and a number too long for 64 bits gets the "Try:" line.
- A forecast lists the joints in the order of `joints`. "at risk", "planned" and "braced by" come in
  that order, with a name for each brace, in order of name. A plan that `add` would refuse gets only
  that refusal.
- If several joints are overloaded, an outer one snaps before those that carry it, and the loads are
  then worked out again. The water on what falls is spilled into the air.
- A folded umbrella that falls may be drawn as an open wreck.
- The town's new umbrella goes up, already open, once the wrecks are cleared 24 ticks later.
- A folded umbrella's weight is at its joint, and the wind has no hold on it. It keeps the space
  that it will open into, and nothing can be fixed to it yet.
- A folded umbrella sits in the cell just past its rib tip. Where two tips face each other across
  one cell, it gets the runoff from both, and a plan for the other tip is refused until it opens.
- A canopy has to fit inside the picture, be above people's heads, and leave a free cell between
  itself and its neighbors. Stems may cross anything.
- A new umbrella gets the lowest free number, so numbers are used again after a fall or a `remove`.
- Rain also falls just outside the picture, and those drops are in the counts.
- A name is 1 to 16 ASCII letters or digits, and is turned to lower case. Anything else in place of
  a name ends the connection, and so does a minute's silence there or in the middle of a line, or a
  line of more than 256 bytes.
- Names aren't private. Anyone may use one that isn't in the square just now, and gets its credits
  and its braces.
- A player who has output waiting and reads none of it for a minute is disconnected.
- Once 10,000 names have credits, a name is let in only if it then has a credit, a standing umbrella
  (open or folded) or a brace on a standing joint. It plays and earns like any other, so the list can
  pass 10,000. Anyone else is told why, and may try another name on the same connection. A name that's
  in the square is told that instead. Old names don't make way for new ones.
- Someone who is turned away from a full server is told so, and those in the square play on.
- News begins with `* `. A player who falls more than 1,000 notices behind is told that they missed
  some.
- `quit` takes me out of the square at once, even if I have yet to read its reply.
- When the server ends my connection, for a line that's too long or unfinished or because it's
  closing, I first get the news that's waiting. If I hang up, I don't. Nobody is told that the others
  leave when the square closes.
