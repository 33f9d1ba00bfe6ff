// `add`, and what comes of it: openings, snaps and credits.
import tasks
import server/scenarios { close, wait }
import ../state { Shared }
import ./server { ask, join, play, receive, send }

with scenarios, Shared = state.new(1)

test "an umbrella is added folded, and the rain opens it" {
  play(() => {
    join("ann")
    expect send("ann", "add 1 left down large\n")
      == "Umbrella 2 is yours. It needs 16 drops to open.\n"
    expect send("ann", "joints\n") == """
      1 mast          the town         load 262/1100  leans left  0 drops
       2 left         ann              load 50/700    balanced    folded, 0/16 drops

      """

    wait(30s)
    expect send("ann", "look\n").contains("/#####2#####")
  })
}

test "a builder is told why a plan is refused" {
  play(() => {
    join("ann")
    _ = send("ann", "add 1 left down\n")
    for (line, reply) in [
      ("add 1", "Try: add NUMBER left|right [up|out|down] [small|medium|large]"),
      ("add 7 left", "There's no umbrella 7."),
      ("add 1 right giant", "Only the town has a giant umbrella."),
      ("add 2 left", "Umbrella 2 is still folded."),
      ("add 1 left", "That rib tip already holds umbrella 2."),
    ] {
      expect send("ann", "{line}\n") == "{reply}\n"
    }
  })
}

test "a giant is refused for its model, whatever else is wrong with the plan" {
  play(tick: forever, () => {
    join("ann")
    _ = ask("ann", "add 1 left")
    for start in ["add 9", "add 2", "add 1", "forecast 9"] {
      expect ask("ann", "{start} left giant") == "Only the town has a giant umbrella."
    }
  })
}

test "of builders who want one rib tip at once, one gets it" {
  play(() => {
    names = ["ann", "bo", "cy"]
    for name in names { join(name) }
    replies = simulate(only: [], () => tasks.map(names, name => send(name, "add 1 left\n")))
    expect replies.count(reply => reply.contains("Umbrella 2 is yours.")) == 1
    expect replies.count(reply => reply.contains("already holds umbrella 2.")) == 2
  })
}

// Has Ann add an umbrella, and returns what she hears while the rain opens it.
fn build(plan: Str) -> Text {
  expect send("ann", "add {plan}\n").contains("is yours.")
  wait(25s)
  receive("ann")
}

test "a lopsided branch snaps, and leaves the rest standing" {
  play(() => {
    join("ann")
    for plan in ["1 left down large", "1 right out large", "3 right out large"] {
      expect not build(plan).contains("Crack!")
    }

    heard = build("4 right out large")
    expect heard.contains(
      "* Crack! Umbrella 3 (ann's) snaps off, at load 694/690. Down with it: 4, 5.\n"
    )
    expect send("ann", "joints\n").lines().size == 2
  })
}

test "with no counterweight the mast snaps, and the town starts again" {
  play(() => {
    join("ann")
    expect not build("1 right out large").contains("Crack!")
    expect not build("2 right out large").contains("Crack!")

    heard = build("3 right out large")
    expect heard.contains("* Crack! Umbrella 1 (the town's) snaps off, at load ")
    expect heard.contains("/1100. Down with it: 2, 3, 4.\n")
    expect heard.contains("* The town puts up a new umbrella.\n")
    expect send("ann", "joints\n").lines().size == 1
  })
}

test "a builder is credited for each pedestrian kept dry, and keeps that on coming back" {
  play(() => {
    join("bo")
    join("ann")
    _ = send("ann", "add 1 left down large\n")
    wait(3m)
    thanks = send("ann", "quit\n").count("* You kept ")
    expect thanks > 1
    expect not receive("bo").contains("You kept")

    close("ann")
    join("ann")
    leaders = "{"{thanks}".pad_start(6)} ann\n"
    expect send("ann", "scores\n") == "{leaders}You have kept {thanks} pedestrians dry.\n"
    expect send("bo", "scores\n").ends_with("{leaders}You have kept 0 pedestrians dry.\n")
  })
}
