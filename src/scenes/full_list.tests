// Who is let in once 10,000 names have credits.
import server/scenarios { wait }
import ../contraption { Contraption, built_from, planted }
import ../game { Game }
import ../state { Shared }
import ../umbrella { Plan }
import ./server { ask, join, play, receive, send }

with scenarios, Shared = state.new(1)

const list_is_full = "The list of builders is full. What name have you built under?"

// A game in which this many names have a credit each. They're builder0, builder1 and so on.
fn game_listing(count: Int, standing: Contraption) -> Game {
  names = List.filled_by(count, at => "builder{at}")
  listed = game.with_credits(game.around(standing), names, 1)
  expect listed.credits.builder_count() == count
  listed
}

test "a new name is let in while 9,999 have credits" {
  play(game_listing(9_999, planted()), tick: forever, () => {
    // Being in the square doesn't put a name on the list.
    join("ann")
    join("bo")
  })
}

test "once 10,000 names have credits, a newcomer is told so, and may try one of those" {
  play(game_listing(each(10_000, 10_001), planted()), tick: forever, () => {
    refusal = "{list_is_full}\n"
    expect send("newcomer", "") == "The Branching Umbrella. It's raining. What's your name?\n"
    expect send("newcomer", "ann\n") == refusal
    expect send("newcomer", "bo\n") == refusal

    expect send("newcomer", "builder9999\n").contains("Welcome, builder9999.")
    expect send("newcomer", "who\n") == "In the square: builder9999.\n"
    expect send("newcomer", "scores\n").ends_with("You have kept 1 pedestrian dry.\n")
  })
}

test "once enough builders have credits, they are let in and a newcomer isn't" {
  var start = game_listing(9_999, planted())
  _ = start.add(Plan { parent: 1, side: :left, pose: :down, model: :large }, "ann")
  play(start, () => {
    join("bo")
    wait(3m)  // Ann's umbrella earns her the last place on the list.

    expect ask("cy", "cy").ends_with(list_is_full)
    join("ann")
    expect ask("ann", "who").ends_with("In the square: ann, bo.")
  })
}

test "a full list lets in the owner of a brace, until they've taken the last one off" {
  var mast = planted()
  for _ in 0..3 { mast.brace(1, "bo") }
  play(game_listing(10_000, mast), tick: 1m, () => {
    join("bo")
    for in_hand in 2..=4 {
      expect ask("bo", "unbrace 1") == "Unbraced umbrella 1. Braces in hand: {in_hand}."
      expect ask("other", "bo").ends_with("bo is here already. What else can we call you?")
    }

    _ = ask("bo", "quit")
    expect ask("other", "bo") == list_is_full
  })
}

test "a full list lets in the builder of a folded umbrella" {
  var branch = planted()
  _ = branch.add(Plan { parent: 1, side: :right, pose: :up, model: :small }, "cy")
  play(game_listing(10_000, branch), tick: 1m, () => {
    _ = receive("caller")
    expect ask("caller", "di") == list_is_full
    expect ask("caller", "CY").contains("Welcome, cy.")
    expect ask("caller", "remove 2") == "Took down umbrella 2. Braces in hand: 4."
  })
}

test "a builder whom a full list lets in earns like any other" {
  branch = built_from([("ann", 1, :left, :down)])
  play(game_listing(10_000, branch), () => {
    join("ann")
    wait(2m)
    heard = send("ann", "scores\n")
    thanks = heard.count("* You kept ")
    expect thanks > 1 and heard.ends_with("You have kept {thanks} pedestrians dry.\n")
  })
}

test "a full list doesn't count an umbrella or a brace that has fallen" {
  var branch = built_from([("cy", 1, :right, :up)])
  branch.brace(2, "bo")
  contraption.rust_through(edit branch, 2)
  play(game_listing(10_000, branch), tick: 1m, () => {
    join("builder0")
    wait(1m)  // That's one tick, so the wreck is still there.
    expect receive("builder0").starts_with("* Crack! Umbrella 2 (cy's) snaps off")
    for name in ["bo", "cy"] { expect ask(name, name).ends_with(list_is_full) }
  })
}
