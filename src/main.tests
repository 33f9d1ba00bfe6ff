// These tests run the real server on a simulated network and clock.
import server/scenarios { checkpoint, close, send_sigterm, wait }
import ./contraption
import ./game
import ./report
import ./scenes/server { ask, counts, figures, gather, join, news, play, receive, send, send_last }

with scenarios, Shared = state.new(1)

test "players hear what the others do" {
  play(() => {
    join("ann")
    join("bo")
    expect send("bo", "add 1 right\n") == "Umbrella 2 is yours. It needs 12 drops to open.\n"
    close("bo")
    wait(30s)
    expect receive("ann") == """
      * bo drops in.
      * bo fixes umbrella 2 to the right tip of 1.
      * bo leaves.
      * Whump! Umbrella 2 (bo's) springs open.

      """
  })
}

test "--tick sets the pace of the game" {
  scenarios.run(main, settings: ["--listen", "127.0.0.1:8090", "--tick", "100ms"], () => {
    join("ann")
    before = counts(send("ann", "look\n"))[0]
    wait(1900ms)  // The reply took the other 100 ms.
    expect counts(send("ann", "look\n"))[0] == before + 20 * 18
  })
}

test "--seed picks the game, and a tick is half a second unless it's set" {
  seed = each(1, 2)
  var expected = game.new(seed)
  for _ in 0..40 { _ = expected.tick() }

  scenarios.run(main, settings: ["--listen", "127.0.0.1:8090", "--seed", "{seed}"], () => {
    join("ann")
    wait(20s)
    expect send("ann", "look\n") == report.look(expected)

    since = checkpoint()
    send_sigterm()
    expect since.exit_codes() == [0]
  })
}

test "anyone may brace a folded umbrella, which joints and look then show" {
  play(tick: forever, () => {
    gather(["ann", "bo"])
    _ = ask("ann", "add 1 left down large")
    expect figures("ann") == ["262/1100", "50/700"]

    _ = news("bo")
    expect ask("bo", "brace 2") == "Braced umbrella 2. Braces in hand: 3."
    expect news("ann") == "* bo braces umbrella 2."
    expect figures("ann") == ["295/1100", "60/1000"]
    expect ask("ann", "look").contains("!&^^^^^^^^^^^^^^^^^o")
  })
}

test "a player is told why a brace is refused, and nobody else hears of it" {
  play(tick: forever, () => {
    gather(["ann", "bo"])
    _ = ask("ann", "add 1 left down large")
    _ = ask("bo", "brace 2")
    _ = news("ann")
    for (line, reply) in [
      ("brace 2", "Braced umbrella 2. Braces in hand: 3."),
      ("brace 2", "Braced umbrella 2. Braces in hand: 2."),
      ("brace 2", "That joint has three braces already."),
      ("brace 1", "Braced umbrella 1. Braces in hand: 1."),
      ("brace 1", "Braced umbrella 1. Braces in hand: 0."),
      ("brace 2", "You have no brace in hand."),
      ("brace 3", "There's no umbrella 3."),
      ("brace", "Try: brace NUMBER"),
      ("brace two", "Try: brace NUMBER"),
      ("brace 1 2", "Try: brace NUMBER"),
    ] {
      expect ask("ann", line) == reply
      expect news("bo")
        == if reply.starts_with("Braced") { "* ann braces umbrella {line[6..]}." } else { "" }
    }
  })
}

test "of players who brace one joint at once, three do" {
  play(tick: forever, () => {
    names = ["ann", "bo", "cy", "di", "ed"]
    gather(names)
    replies = simulate(only: [], () => tasks.map(names, name => ask(name, "brace 1")))
    expect replies.count(reply => reply.contains("Braced umbrella 1. Braces in hand: 3.")) == 3
    expect replies.count(reply => reply.contains("That joint has three braces already.")) == 2
    expect figures("ann") == ["130/2000"]
  })
}

test "a brace stays on when its owner leaves, and only they can take it back" {
  play(tick: forever, () => {
    join("ann")
    _ = ask("ann", "brace 1")
    _ = ask("ann", "quit")
    close("ann")
    gather(["ann", "bo"])

    expect ask("bo", "unbrace 1") == "You have no brace there."
    expect ask("ann", "unbrace 2") == "There's no umbrella 2."
    expect ask("ann", "unbrace") == "Try: unbrace NUMBER"
    expect figures("bo") == ["110/1400"]

    expect ask("ann", "unbrace 1") == "Unbraced umbrella 1. Braces in hand: 4."
    expect news("bo") == "* ann unbraces umbrella 1."
    expect figures("bo") == ["100/1100"] and not ask("bo", "look").contains("&")
  })
}

test "a brace that's holding a joint up stays on" {
  play(game.around(contraption.rusty_branch()), tick: forever, () => {
    gather(["ann", "bo"])
    expect figures("ann") == ["857/1100", "465/600", "132/1000"]
    expect ask("ann", "unbrace 2") == "Umbrella 2 would snap off, at load 455/300."
    expect figures("ann") == ["857/1100", "465/600", "132/1000"]
    expect news("bo") == ""
  })
}

test "of two owners who unbrace at once, one is refused if the joint needs a brace" {
  var branch = contraption.rusty_branch()
  branch.brace(2, "bo")
  play(game.around(branch), tick: forever, () => {
    names = ["ann", "bo"]
    gather(names)
    replies = simulate(only: [], () => tasks.map(names, name => ask(name, "unbrace 2")))
    expect replies.count(reply => reply.contains("Unbraced umbrella 2.")) == 1
    expect replies.count(reply => reply.contains("would snap off, at load 455/300.")) == 1
  })
}

test "when a braced branch falls, its owners get their braces back, present or not" {
  play(game.around(contraption.rusty_branch()), () => {
    gather(["ann", "bo", "cy"])
    _ = ask("bo", "quit")
    close("bo")
    _ = ask("cy", "add 3 left up medium")
    wait(1s)

    crack = "* Crack! Umbrella 2 (ann's) snaps off, at load 710/600. Down with it: 3, 4."
    expect news("ann").ends_with("tip of 3. | {crack} | * You get 1 brace back.")
    expect news("cy") == crack

    expect not ask("bo", "bo").contains("You get")
    expect ask("bo", "forecast") == "1 storm 160/1100 | Braces in hand: 4."
    expect ask("bo", "add 1 left").starts_with("Umbrella 2 is yours.")
    expect figures("bo")[1] == "35/700"
    expect ask("bo", "brace 1") == "Braced umbrella 1. Braces in hand: 3."
  })
}

test "a bare mast can't be braced, and has nothing to forecast" {
  play(game.around(contraption.Contraption()), tick: forever, () => {
    join("ann")
    expect ask("ann", each("brace 1", "unbrace 1")) == "There's no umbrella 1."
    expect ask("ann", "forecast") == "The mast is bare. | Braces in hand: 4."
    expect ask("ann", "forecast 1 left") == "There's no umbrella 1."
  })
}

test "a forecast names the owner of each brace, and is the same on coming back" {
  play(tick: forever, () => {
    gather(["ann", "bo"])
    expect ask("ann", "forecast") == "1 storm 160/1100 | Braces in hand: 4."

    _ = ask("ann", "add 1 left down large")
    _ = ask("bo", "brace 2")
    for number in [2, 2, 1, 1] { _ = ask("ann", "brace {number}") }
    joints = "1 storm 614/1700 braced by ann, ann | 2 storm 198/1600 braced by ann, ann, bo"
    expect ask("ann", "forecast") == "{joints} | Braces in hand: 0."

    _ = ask("ann", "quit")
    close("ann")
    gather(["ann"])
    _ = news("bo")
    expect ask("ann", "forecast") == "{joints} | Braces in hand: 0."
    expect ask("bo", "forecast") == "{joints} | Braces in hand: 3."
  })
}

test "a forecast of a plan changes nothing, and makes no news" {
  play(tick: forever, () => {
    gather(["ann", "bo"])
    expect ask("ann", "forecast 1 left down large")
      == "1 storm 496/1100 | 2 storm 168/700 planned | Braces in hand: 4."
    expect news("bo") == ""
    expect ask("bo", "add 1 left").starts_with("Umbrella 2 is yours.")
  })
}

test "a forecast of a plan warns of the joints that it would put at risk" {
  play(game.around(contraption.leftward_chain([:down, :up])), tick: forever, () => {
    join("ann")
    expect ask("ann", "forecast 3 left up large")
      == "1 storm 1567/1100 at risk | 2 storm 840/700 at risk | 3 storm 294/400"
        + " | 4 storm 80/400 planned | Braces in hand: 4."
  })
}

test "a forecast of a plan that add would refuse gives only the refusal" {
  play(tick: forever, () => {
    join("ann")
    _ = ask("ann", "add 1 left down")
    for (plan, reply) in [
      ("1", "Try: forecast [NUMBER left|right [up|out|down] [small|medium|large]]"),
      ("9 left", "There's no umbrella 9."),
      ("1 right giant", "Only the town has a giant umbrella."),
      ("2 left", "Umbrella 2 is still folded."),
      ("1 left", "That rib tip already holds umbrella 2."),
    ] {
      expect ask("ann", "forecast {plan}") == reply
    }
  })
}

test "a builder hears that a number was freed before they're given it" {
  play(tick: 1m, () => {
    gather(["ann", "bo"])
    _ = ask("ann", "add 1 left down large")
    wait(1m)
    expect receive("bo") == "* ann fixes umbrella 2 to the left tip of 1.\n"

    _ = ask("ann", "remove 2")
    expect ask("bo", "add 1 right up small")
      == "* ann takes down umbrella 2. | Umbrella 2 is yours. It needs 8 drops to open."

    wait(1m)
    expect receive("bo") == ""
    expect receive("ann") == "* bo fixes umbrella 2 to the right tip of 1.\n"
  })
}

test "a refusal comes after the news that explains it" {
  play(tick: 1m, () => {
    gather(["ann", "bo"])
    _ = ask("ann", "add 1 left down large")
    expect ask("bo", "add 1 left up small")
      == "* ann fixes umbrella 2 to the left tip of 1. | That rib tip already holds umbrella 2."
    expect ask("bo", "brace 2") == "Braced umbrella 2. Braces in hand: 3."
    expect ask("ann", "remove 2")
      == "* bo braces umbrella 2. | Umbrella 2 is braced by bo, who has to unbrace it first."
  })
}

test "joints, who and quit come after the earlier news too" {
  play(tick: 1m, () => {
    gather(["ann", "bo"])
    _ = ask("ann", "brace 1")
    expect ask("bo", "joints")
      == "* ann braces umbrella 1. | 1 mast the town load 110/1400 balanced 0 drops"

    join("cy")
    expect ask("bo", "who") == "* cy drops in. | In the square: ann, bo, cy."

    _ = ask("ann", "unbrace 1")
    expect send_last("bo", "quit\n") == "* ann unbraces umbrella 1.\nStay dry.\n"
  })
}

test "up to 1,000 notices come before a reply, and a player is told if there were more" {
  play(tick: 1m, () => {
    gather(["ann", "bo"])
    is_too_many = each(false, true)
    if is_too_many { join("cy") }
    _ = send("ann", "brace 1\nunbrace 1\n".repeat(500))

    // Bo's own brace makes a notice too, which mustn't push out one that he's owed.
    warning = if is_too_many { "* You missed some news.\n" } else { "" }
    notices = "* ann braces umbrella 1.\n* ann unbraces umbrella 1.\n".repeat(500)
    expect send("bo", "brace 1\n") == "{warning}{notices}Braced umbrella 1. Braces in hand: 3.\n"
  })
}

test "if one builder removes as another adds, the order of the lines says who was first" {
  var turns = [("ann", "remove 2"), ("bo", "add 1 right up small")]
  is_bo_first = each(false, true)
  if is_bo_first { turns.reverse() }
  play(tick: 1m, () => {
    gather(["ann", "bo"])
    _ = ask("ann", "add 1 left down large")
    _ = news("bo")
    replies = simulate(only: [], () => tasks.map(turns, ((name, line)) => send(name, "{line}\n")))
    wait(1m)

    heard = replies[if is_bo_first { 0 } else { 1 }] + receive("bo")
    removal = "* ann takes down umbrella 2.\n"
    expect heard == "{removal}Umbrella 2 is yours. It needs 8 drops to open.\n"
      or heard == "Umbrella 3 is yours. It needs 8 drops to open.\n{removal}"
  })
}
