// `brace` and `unbrace`.
import tasks
import server/scenarios { close, wait }
import ../contraption
import ../game
import ../state { Shared }
import ./server { ask, figures, gather, join, news, play }

with scenarios, Shared = state.new(1)

test "anyone may brace a folded umbrella, which joints and look then show" {
  play(tick: forever, () => {
    gather(["ann", "bo"])
    _ = ask("ann", "add 1 left down large")
    expect figures("ann") == ["262/1100", "50/700"]

    _ = news("bo")
    expect ask("bo", "brace 2") == "Braced umbrella 2. Braces in hand: 3."
    expect news("ann") == "* bo braces umbrella 2."
    expect figures("ann") == ["295/1100", "60/1000"]
    expect ask("ann", "look").contains("!&^^^^^^^^^^^^^^^^^o")
  })
}

test "a player is told why a brace is refused, and nobody else hears of it" {
  play(tick: forever, () => {
    gather(["ann", "bo"])
    _ = ask("ann", "add 1 left down large")
    _ = ask("bo", "brace 2")
    _ = news("ann")
    for (line, reply) in [
      ("brace 2", "Braced umbrella 2. Braces in hand: 3."),
      ("brace 2", "Braced umbrella 2. Braces in hand: 2."),
      ("brace 2", "That joint has three braces already."),
      ("brace 1", "Braced umbrella 1. Braces in hand: 1."),
      ("brace 1", "Braced umbrella 1. Braces in hand: 0."),
      ("brace 2", "You have no brace in hand."),
      ("brace 3", "There's no umbrella 3."),
      ("brace", "Try: brace NUMBER"),
      ("brace two", "Try: brace NUMBER"),
      ("brace 1 2", "Try: brace NUMBER"),
    ] {
      expect ask("ann", line) == reply
      expect news("bo")
        == if reply.starts_with("Braced") { "* ann braces umbrella {line[6..]}." } else { "" }
    }
  })
}

test "a bare mast can't be braced, and has nothing to forecast" {
  play(game.around(contraption.Contraption()), tick: forever, () => {
    join("ann")
    expect ask("ann", each("brace 1", "unbrace 1")) == "There's no umbrella 1."
    expect ask("ann", "forecast") == "The mast is bare. | Braces in hand: 4."
    expect ask("ann", "forecast 1 left") == "There's no umbrella 1."
  })
}

test "of players who brace one joint at once, three do" {
  play(tick: forever, () => {
    names = ["ann", "bo", "cy", "di", "ed"]
    gather(names)
    replies = simulate(only: [], () => tasks.map(names, name => ask(name, "brace 1")))
    expect replies.count(reply => reply.contains("Braced umbrella 1. Braces in hand: 3.")) == 3
    expect replies.count(reply => reply.contains("That joint has three braces already.")) == 2
    expect figures("ann") == ["130/2000"]
  })
}

test "a brace stays on when its owner leaves, and only they can take it back" {
  play(tick: forever, () => {
    join("ann")
    _ = ask("ann", "brace 1")
    _ = ask("ann", "quit")
    close("ann")
    gather(["ann", "bo"])

    expect ask("bo", "unbrace 1") == "You have no brace there."
    expect ask("ann", "unbrace 2") == "There's no umbrella 2."
    expect ask("ann", "unbrace") == "Try: unbrace NUMBER"
    expect figures("bo") == ["110/1400"]

    expect ask("ann", "unbrace 1") == "Unbraced umbrella 1. Braces in hand: 4."
    expect news("bo") == "* ann unbraces umbrella 1."
    expect figures("bo") == ["100/1100"] and not ask("bo", "look").contains("&")
  })
}

test "a brace that's holding a joint up stays on" {
  play(game.around(contraption.rusty_branch()), tick: forever, () => {
    gather(["ann", "bo"])
    expect figures("ann") == ["857/1100", "465/600", "132/1000"]
    expect ask("ann", "unbrace 2") == "Umbrella 2 would snap off, at load 455/300."
    expect figures("ann") == ["857/1100", "465/600", "132/1000"]
    expect news("bo") == ""
  })
}

test "of two owners who unbrace at once, one is refused if the joint needs a brace" {
  var branch = contraption.rusty_branch()
  branch.brace(2, "bo")
  play(game.around(branch), tick: forever, () => {
    names = ["ann", "bo"]
    gather(names)
    replies = simulate(only: [], () => tasks.map(names, name => ask(name, "unbrace 2")))
    expect replies.count(reply => reply.contains("Unbraced umbrella 2.")) == 1
    expect replies.count(reply => reply.contains("would snap off, at load 455/300.")) == 1
  })
}

test "when a braced branch falls, its owners get their braces back, present or not" {
  play(game.around(contraption.rusty_branch()), () => {
    gather(["ann", "bo", "cy"])
    _ = ask("bo", "quit")
    close("bo")
    _ = ask("cy", "add 3 left up medium")
    wait(1s)

    crack = "* Crack! Umbrella 2 (ann's) snaps off, at load 710/600. Down with it: 3, 4."
    expect news("ann").ends_with("tip of 3. | {crack} | * You get 1 brace back.")
    expect news("cy") == crack

    expect not ask("bo", "bo").contains("You get")
    expect ask("bo", "forecast") == "1 storm 160/1100 | Braces in hand: 4."
    expect ask("bo", "add 1 left").starts_with("Umbrella 2 is yours.")
    expect figures("bo")[1] == "35/700"
    expect ask("bo", "brace 1") == "Braced umbrella 1. Braces in hand: 3."
  })
}
