# Notes

## Open questions
None.

## Rules that must always hold
1. Every drop that has fallen is on a canopy, in the air or on the ground, and the counts add up.
2. A joint snaps only when the load it carries exceeds its strength, both with braces counted.
3. When a joint snaps, everything attached beyond it falls, and nothing else does. Nothing is left
   hanging in the air.
4. A folded umbrella springs open when enough water has landed on it, and never before.
5. A rib tip holds one umbrella. Nobody's umbrella is replaced by someone else's.
6. I get one credit for each pedestrian who arrives dry, and whom I sheltered at a step where the
   town's umbrella didn't. I get none for anyone else.
7. I never lose a credit.
8. My braces in hand and on standing joints always add up to four. Only I or a fall can take one off.
9. A forecast accepts just the plans that `add` would.
10. `remove` itself takes down only the umbrella that it names, and only for its builder.
11. A refused `remove` changes nothing.
12. I never read a reply before the news of something that happened earlier, or after the news of
    something that happened later. No notice lands in the middle of a reply.
13. While I'm in the square, I get each notice that's meant for me exactly once and in order, unless
    I'm told that I missed some.
14. A full list of builders never shuts me out of my own credits, umbrellas or braces.

## Other rules

### Pedestrians and rain
- A drop wets a pedestrian if it's on their head or feet after a step, or if it was just in front of
  their face and the wind blew it at them. The door that they set out from is shelter, though the
  one that they reach isn't.
- Only those who get a credit for a pedestrian are thanked. A step that I sheltered still counts
  after I remove the umbrella.
- Rain also falls just outside the picture, and those drops are in the counts.

### Umbrellas and braces
- A new umbrella gets the lowest free number, so numbers are used again.
- Canopies that are side by side need a free cell between them. Stems may cross anything.
- A folded umbrella's weight is at its joint, and the wind has no hold on it. It sits in the cell
  just past its rib tip. Where two tips face each other across one cell, it gets the runoff from
  both, and a plan for the other tip is refused until it opens.
- After each snap, the loads are worked out again before another joint goes.
- Wrecks are cleared after 24 ticks, and a folded umbrella's may be drawn open. If the mast is bare
  once they've gone, the town's new umbrella goes up, already open.
- Braces never wear out or lapse. They catch no rain, give no shelter and earn no credit. The mast's
  `&` is at its foot, behind any pedestrian.

### Commands
- No command is paced. A refusal changes nothing, and makes no news.
- An umbrella's number is read in the same way by every command. `-1` is an umbrella that isn't
  there, and a number too long for 64 bits gets the "Try:" line.
- `remove`, `brace` and `unbrace` are refused first if there's no such umbrella. After that:
  - `remove` is refused if it isn't mine, then if it holds another, even a folded one of mine, and
    then if it has anyone else's brace. The refusal names the older umbrella that it holds, or the
    owner of the oldest such brace.
  - `brace` is refused if I have none in hand, and then if the joint has three. It's never refused
    for its weight, so it can snap a joint below it at the next tick.
  - `unbrace` is refused if none of the braces there is mine, and then if a joint needs it. That
    refusal names the outermost such joint, with its figures without the brace.
- A forecast lists the joints in the order of `joints`. "at risk", "planned" and "braced by" come in
  that order, with a name for each brace, in order of name. A plan that `add` would refuse gets only
  that refusal.

### News
- The others hear of each `add`, `brace`, `unbrace` and `remove`.
- After a "Crack!", each owner of braces that fell is told how many they get back, once for that
  snap. An owner who is away isn't told.
- A player who falls more than 1,000 notices behind is told that they missed some.

### Coming and going
- A name is 1 to 16 ASCII letters or digits, and is turned to lower case.
- If my name is in the square, or else a full list turns it away, I'm told why and may try another
  on the same connection. A name that a full list lets in earns like any other, so the list can pass
  10,000. Old names don't make way for new ones.
- Someone who is turned away from a full server is told so, and those in the square play on.
- My connection ends in one of these ways:
  - I `quit`, which takes me out of the square at once, even if I have yet to read its reply.
  - I give something else in place of a name, or am silent there for a minute.
  - I send a line of more than 256 bytes, I'm silent for a minute in the middle of one, or the
    square closes. I first get the news that's waiting. When the square closes, nobody is told that
    the others leave.
  - I hang up, or have output waiting and read none of it for a minute. I don't get the news that's
    waiting.
