# Reviews

## 2027-01-06, at d8445bb
One small bug, in the order of the news. I found none in the rules of the game.

### Bug: old news arrives after a newer reply, and says that someone took down my umbrella
**Input.** Ann and Bo are in a new game, at the default tick. Ann builds `add 1 left down large`, and
Bo hears of it. Ann types `remove 2`. A quarter of a second later, before the next tick, Bo types
`add 1 right up small`.

**Right answer.** Bo reads "* ann takes down umbrella 2.", and then "Umbrella 2 is yours. It needs 8
drops to open." That's the order in which they happened. Numbers are used again, so only the order
tells him which umbrella 2 is meant. No page promises an order, but the other one tells him that Ann
did what rule 10 forbids.

**What it did,** in three tries of three:

    Umbrella 2 is yours. It needs 8 drops to open.
    * ann takes down umbrella 2.

His umbrella still stands, as `joints` shows. Both commands have to come within one tick.

### For the owner to decide
README.md or NOTES.md allows each of these, but they could hurt a player. I saw each happen.
1. **A stranger can take down my umbrellas while I'm away.** Ann built one and quit. A caller from
   another address gave the name `ANN`, and `remove 2` took it down. Names have never been private,
   but NOTES.md only warns that credits and braces go with them.
2. **An absent friend's brace can keep my mistake up for good.** This is NOTES.md's open question,
   which says "until they come back or it falls". But the brace also stops the rust that would have
   brought it down. Bo braced Ann's `add 1 left up small`, the ticket's own example, and quit. Some
   20,000 ticks later (three hours of play) its joint was at 40/999, and her `remove 2` was refused.
3. **Someone else's umbrella blocks my `remove` too.** Bo built on Ann's umbrella, and she got
   "Umbrella 3 still holds umbrella 4." Only Bo may remove that one.
4. **One player can bury everyone's news,** since no command is paced. Bo sent `brace 3` and then 600
   pairs of `add` and `remove` at once. Ann got "You missed some news." and 1,000 notices, and never
   heard of the brace on her umbrella.
5. **A restart loses every credit and umbrella.** Ann had 27 credits before one, and none after.

### What I tried, on the built server
- Three players sent about 670,000 random commands in six games, against a model of my own. That
  covered 1,330 removals, 2,016 snaps, 199 new town umbrellas and up to 21 umbrellas at once. The
  replies, loads, storm loads, counts of drops, marks in the picture and returned braces all agreed,
  and each player's credits matched their thanks. It didn't model rust, the rain's path, who gets
  wet, or whether an `unbrace` would snap a joint.
- Odd names and numbers, CR LF, lines of 256 and 257 bytes, a repeated `remove`, a half-closed
  connection, each of the one-minute limits, and a shutdown with someone watching.
- A full server, with callers from several addresses. Nobody in the square was dropped.
- 2,000 players at once, and floods of up to 2.1 million commands. In the floods a watcher still got
  a picture a second, and memory stayed under 4 MB.
- I didn't try the limit of 10,000 credited names, which has tests.
