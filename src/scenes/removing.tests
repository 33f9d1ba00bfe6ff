// `remove`.
import tasks
import server/scenarios { close, wait }
import ../contraption
import ../game
import ../state { Shared }
import ./server { ask, figures, gather, join, news, play }

with scenarios, Shared = state.new(1)

test "a builder takes down their own umbrella, and nobody else's" {
  play(tick: forever, () => {
    gather(["ann", "bo"])
    empty_square = ask("ann", "look")
    _ = ask("ann", "add 1 left down large")
    _ = news("bo")

    expect ask("ann", "remove 2") == "Took down umbrella 2. Braces in hand: 4."
    expect news("bo") == "* ann takes down umbrella 2." and news("ann") == ""
    expect figures("ann") == ["100/1100"]
    expect ask("ann", "look") == empty_square and empty_square.contains("o^^^^^^^^^^^^^^^^^o")

    expect ask("bo", "add 1 left up small") == "Umbrella 2 is yours. It needs 8 drops to open."
    _ = news("ann")
    before = ask("bo", "joints")
    for (line, reply) in [
      ("remove 2", "Umbrella 2 isn't yours."),
      ("remove 1", "Umbrella 1 isn't yours."),
      ("remove 9", "There's no umbrella 9."),
      ("remove -1", "There's no umbrella -1."),
      ("remove", "Try: remove NUMBER"),
      ("remove two", "Try: remove NUMBER"),
      ("remove 2 3", "Try: remove NUMBER"),
    ] {
      expect ask("ann", line) == reply
      expect news("bo") == "" and ask("bo", "joints") == before
    }
  })
}

test "a bare mast has nothing to take down" {
  play(game.around(contraption.Contraption()), tick: forever, () => {
    join("ann")
    expect ask("ann", "remove 1") == "There's no umbrella 1."
  })
}

test "remove lightens the joints below, and frees a number" {
  branches = contraption.built_from([
    ("ann", 1, :left, :down),
    ("ann", 2, :left, :up),
    ("bo", 1, :right, :down),
  ])

  play(game.around(branches), tick: forever, () => {
    gather(["ann", "bo"])
    expect figures("ann") == ["512/1100", "312/700", "50/400", "112/700"]
    expect ask("ann", "remove 3") == "Took down umbrella 3. Braces in hand: 4."
    expect figures("ann") == ["200/1100", "112/700", "112/700"]

    _ = news("bo")
    expect ask("bo", "add 2 left down small") == "Umbrella 3 is yours. It needs 8 drops to open."
  })
}

test "remove gives back the builder's braces on that joint, with no news of them" {
  play(tick: forever, () => {
    join("ann")
    for line in ["add 1 left down large", "brace 2", "brace 2", "brace 1"] { _ = ask("ann", line) }
    expect ask("ann", "remove 2") == "Took down umbrella 2. Braces in hand: 3."
    expect news("ann") == "" and figures("ann") == ["110/1400"]
  })
}

test "a builder is told what keeps their umbrella up, and nobody else hears of it" {
  play(game.around(contraption.rusty_branch()), tick: forever, () => {
    gather(["ann", "bo"])
    expect ask("ann", "remove 2") == "Umbrella 2 still holds umbrella 3."
    expect ask("ann", "remove 3") == "Umbrella 3 is braced by bo, who has to unbrace it first."
    expect news("bo") == "" and figures("bo") == ["857/1100", "465/600", "132/1000"]

    for _ in 0..2 { _ = ask("bo", "unbrace 3") }
    _ = news("ann")
    expect ask("ann", "remove 3") == "Took down umbrella 3. Braces in hand: 3."
    expect ask("ann", "remove 2") == "Took down umbrella 2. Braces in hand: 4."
  })
}

test "a builder who comes back can remove, keeps their credits, and gets a new joint" {
  var branch = contraption.built_from([("ann", 1, :left, :down)])
  for _ in 0..50 { branch.rust() }
  play(game.with_credits(game.around(branch), ["ann"], 5), tick: forever, () => {
    join("ann")
    _ = ask("ann", "quit")
    close("ann")
    gather(["ann"])
    expect figures("ann")[1] == "112/650"

    expect ask("ann", "remove 2") == "Took down umbrella 2. Braces in hand: 4."
    expect ask("ann", "scores") == "5 ann | You have kept 5 pedestrians dry."
    _ = ask("ann", "add 1 left down large")
    expect ask("ann", "joints").ends_with("| 2 left ann load 50/700 balanced folded, 0/16 drops")
  })
}

test "a counterweight can be removed, and the next tick judges the loads" {
  branches = contraption.built_from([
    ("bo", 1, :right, :down),
    ("ann", 1, :left, :down),
    ("ann", 3, :left, :out),
    ("ann", 4, :left, :up),
  ])

  play(game.around(branches), tick: 10s, () => {
    gather(["ann", "bo"])
    expect figures("bo")[0] == "987/1100"
    expect ask("bo", "remove 2") == "Took down umbrella 2. Braces in hand: 4."
    expect figures("bo")[0] == "1112/1100"
    expect news("ann") == "* bo takes down umbrella 2."

    wait(10s)
    crack = "* Crack! Umbrella 1 (the town's) snaps off, at load 1112/1100. Down with it: 3, 4, 5."
    expect news("ann") == crack and news("bo") == crack
  })
}

test "if a builder removes as another builds on it or braces it, just one of them succeeds" {
  (line, success, refusal) = each(
    ("add 2 left", "Umbrella 3 is yours.", "Umbrella 2 still holds umbrella 3."),
    ("brace 2", "Braced umbrella 2.", "Umbrella 2 is braced by bo,"),
  )

  var turns = [("ann", "remove 2"), ("bo", line)]
  if each(false, true) { turns.reverse() }
  branch = contraption.built_from([("ann", 1, :left, :down)])
  play(game.around(branch), tick: forever, () => {
    gather(["ann", "bo"])
    heard = simulate(only: [], () => tasks.map(turns, ((name, text)) => ask(name, text))).join(" ")
    is_down = heard.contains("Took down umbrella 2.")
    expect heard.contains("There's no umbrella 2.") == is_down
    expect heard.contains(success) != is_down and heard.contains(refusal) != is_down
    expect (figures("ann") == ["100/1100"]) == is_down
  })
}
