// News and replies come in the order in which things happened.
import tasks
import server/scenarios { close, wait }
import ../state { Shared }
import ./server { ask, gather, join, news, play, receive, send, send_last }

with scenarios, Shared = state.new(1)

test "players hear what the others do" {
  play(() => {
    join("ann")
    join("bo")
    expect send("bo", "add 1 right\n") == "Umbrella 2 is yours. It needs 12 drops to open.\n"
    close("bo")
    wait(30s)
    expect receive("ann") == """
      * bo drops in.
      * bo fixes umbrella 2 to the right tip of 1.
      * bo leaves.
      * Whump! Umbrella 2 (bo's) springs open.

      """
  })
}

test "a builder hears that a number was freed before they're given it" {
  play(tick: 1m, () => {
    gather(["ann", "bo"])
    _ = ask("ann", "add 1 left down large")
    wait(1m)
    expect receive("bo") == "* ann fixes umbrella 2 to the left tip of 1.\n"

    _ = ask("ann", "remove 2")
    expect ask("bo", "add 1 right up small")
      == "* ann takes down umbrella 2. | Umbrella 2 is yours. It needs 8 drops to open."

    wait(1m)
    expect receive("bo") == ""
    expect receive("ann") == "* bo fixes umbrella 2 to the right tip of 1.\n"
  })
}

test "a refusal comes after the news that explains it" {
  play(tick: 1m, () => {
    gather(["ann", "bo"])
    _ = ask("ann", "add 1 left down large")
    expect ask("bo", "add 1 left up small")
      == "* ann fixes umbrella 2 to the left tip of 1. | That rib tip already holds umbrella 2."
    expect ask("bo", "brace 2") == "Braced umbrella 2. Braces in hand: 3."
    expect ask("ann", "remove 2")
      == "* bo braces umbrella 2. | Umbrella 2 is braced by bo, who has to unbrace it first."
  })
}

test "joints, who and quit come after the earlier news too" {
  play(tick: 1m, () => {
    gather(["ann", "bo"])
    _ = ask("ann", "brace 1")
    expect ask("bo", "joints")
      == "* ann braces umbrella 1. | 1 mast the town load 110/1400 balanced 0 drops"

    join("cy")
    expect ask("bo", "who") == "* cy drops in. | In the square: ann, bo, cy."

    _ = ask("ann", "unbrace 1")
    expect send_last("bo", "quit\n") == "* ann unbraces umbrella 1.\nStay dry.\n"
  })
}

test "up to 1,000 notices come before a reply, and a player is told if there were more" {
  play(tick: 1m, () => {
    gather(["ann", "bo"])
    is_too_many = each(false, true)
    if is_too_many { join("cy") }
    _ = send("ann", "brace 1\nunbrace 1\n".repeat(500))

    // Bo's own brace makes a notice too, which mustn't push out one that he's owed.
    warning = if is_too_many { "* You missed some news.\n" } else { "" }
    notices = "* ann braces umbrella 1.\n* ann unbraces umbrella 1.\n".repeat(500)
    expect send("bo", "brace 1\n") == "{warning}{notices}Braced umbrella 1. Braces in hand: 3.\n"
  })
}

test "if one builder removes as another adds, the order of the lines says who was first" {
  var turns = [("ann", "remove 2"), ("bo", "add 1 right up small")]
  is_bo_first = each(false, true)
  if is_bo_first { turns.reverse() }
  play(tick: 1m, () => {
    gather(["ann", "bo"])
    _ = ask("ann", "add 1 left down large")
    _ = news("bo")
    replies = simulate(only: [], () => tasks.map(turns, ((name, line)) => send(name, "{line}\n")))
    wait(1m)

    heard = replies[if is_bo_first { 0 } else { 1 }] + receive("bo")
    removal = "* ann takes down umbrella 2.\n"
    expect heard == "{removal}Umbrella 2 is yours. It needs 8 drops to open.\n"
      or heard == "Umbrella 3 is yours. It needs 8 drops to open.\n{removal}"
  })
}
