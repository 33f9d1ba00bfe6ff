# Reviews

## 2027-01-06, at d8445bb
One small bug, in the order of the news. I found none in the rules of the game.

### Bug: old news arrives after a newer reply, and says that someone took down my umbrella
**Input.** Ann and Bo are in a new game, at the default tick. Ann builds `add 1 left down large`, and
Bo hears of it. Ann types `remove 2`. A quarter of a second later, before the next tick, Bo types
`add 1 right up small`.

**Right answer.** Bo reads "* ann takes down umbrella 2.", and then "Umbrella 2 is yours. It needs 8
drops to open." That's the order in which they happened. Numbers are used again, so only the order
tells him which umbrella 2 is meant. No page promises an order, but the other one tells him that Ann
did what rule 10 forbids.

**What it did,** in three tries of three:

    Umbrella 2 is yours. It needs 8 drops to open.
    * ann takes down umbrella 2.

His umbrella still stands, as `joints` shows. Both commands have to come within one tick.

### For the owner to decide
README.md or NOTES.md allows each of these, but they could hurt a player. I saw each happen.
1. **A stranger can take down my umbrellas while I'm away.** Ann built one and quit. A caller from
   another address gave the name `ANN`, and `remove 2` took it down. Names have never been private,
   but NOTES.md only warns that credits and braces go with them.
2. **An absent friend's brace can keep my mistake up for good.** This is NOTES.md's open question,
   which says "until they come back or it falls". But the brace also stops the rust that would have
   brought it down. Bo braced Ann's `add 1 left up small`, the ticket's own example, and quit. Some
   20,000 ticks later (three hours of play) its joint was at 40/999, and her `remove 2` was refused.
3. **Someone else's umbrella blocks my `remove` too.** Bo built on Ann's umbrella, and she got
   "Umbrella 3 still holds umbrella 4." Only Bo may remove that one.
4. **One player can bury everyone's news,** since no command is paced. Bo sent `brace 3` and then 600
   pairs of `add` and `remove` at once. Ann got "You missed some news." and 1,000 notices, and never
   heard of the brace on her umbrella.
5. **A restart loses every credit and umbrella.** Ann had 27 credits before one, and none after.

### What I tried, on the built server
- Three players sent about 670,000 random commands in six games, against a model of my own. That
  covered 1,330 removals, 2,016 snaps, 199 new town umbrellas and up to 21 umbrellas at once. The
  replies, loads, storm loads, counts of drops, marks in the picture and returned braces all agreed,
  and each player's credits matched their thanks. It didn't model rust, the rain's path, who gets
  wet, or whether an `unbrace` would snap a joint.
- Odd names and numbers, CR LF, lines of 256 and 257 bytes, a repeated `remove`, a half-closed
  connection, each of the one-minute limits, and a shutdown with someone watching.
- A full server, with callers from several addresses. Nobody in the square was dropped.
- 2,000 players at once, and floods of up to 2.1 million commands. In the floods a watcher still got
  a picture a second, and memory stayed under 4 MB.
- I didn't try the limit of 10,000 credited names, which has tests.

## 2027-01-06, a second review, at 01c290f
I found no new bug. The code hasn't changed, so the one above is still open.

### For the owner to decide
README.md or NOTES.md allows each of these, but they could hurt a player. I saw each on the built
server with a fast clock. Times of play are given as they'd be at the default tick.
1. **One player can fill the square and leave newcomers nothing to build.** With `--seed 1`, add
   `1 left up small`, `1 right out large`, `3 left out medium`, `2 left up large`, `3 right up small`,
   `5 right out large`, `6 left up medium` and `5 left up small`. Put one brace on each of the nine
   joints, which takes three friends or one player under three names, and quit. In some seven hours
   of play nothing snapped, and the absent builder reached 1,744 credits. A newcomer then tried all
   162 possible plans, and each was refused. Braces were settled as never lapsing, but this follows.
2. **A clean forecast can be well short, for a very ordinary plan.** Add `1 left down large`,
   `1 right down large` and `2 left down large`. `forecast` gives 556/698 for umbrella 2, and nothing
   "at risk". With each of the seeds 1 to 8, it snapped in a downpour within ten minutes, at loads of
   587 to 671, and twice with no wind. It had rusted, but was still stronger than 556. README.md and
   `help` do warn that real loads can exceed a forecast.
3. **`add` accepts an umbrella that no rain reaches, with no warning.** After the suggested
   `add 1 left down large`, `add 2 right down small` gets "It needs 8 drops to open." It sits under
   the town's canopy. Braced, it was still at 0/8 after seven hours and all 15 kinds of weather.
   Unbraced, it rusted off without opening.
4. **The limit of 10,000 names can strand braces.** A player put three on the mast, earned no credit
   and left. Once 10,000 others had credits, that name was turned away, so nobody could take them
   off. A builder with no credit yet was asked "What name have you built under?" on giving just that
   name, and got in only once their umbrella had earned one. Friends are unlikely to reach the limit.
5. **Someone who takes my name can keep me out of it,** just by staying connected and silent. I get
   "ann is here already."

### What I tried, on the built server
- What the first review didn't model. Three players sent 35,045 random commands in two games of about
  87,000 ticks each. A model followed every drop, pedestrian and point of rust from the same seed.
  Every picture agreed to the character, and so did the replies, loads, credits and the news of
  weather, openings and snaps. That covered 491 snaps, 34,931 arrivals and 101 refusals of an
  `unbrace` that would snap a joint. I wrote the model after reading the code, so it could share a
  misreading of the rules.
- 10,000 names that each earned a credit. The limit held, `scores` took about 2 ms, and memory was
  under 10 MB whenever I looked.
- Odd values of `--tick`, `--seed` and `--listen`, IPv6, and a port that's in use.
- Names that look like HTTP or like commands, a command typed a byte at a time amid news, half a line
  while watching, `watch` twice, and a command after `quit` or cut off by a hang-up.
- 3,000 connections reset while joining or playing, which left no name in use, and 500 returns
  straight after `quit`.
- A server paused for 70 seconds. It kept its players, and went on with no rush of ticks.
