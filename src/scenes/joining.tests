// Giving a name, and getting into the square.
import tasks
import server/scenarios { close, wait }
import ../state { Shared }
import ./server { ask, is_closed, join, play, receive, send, send_last }

with scenarios, Shared = state.new(1)

test "a newcomer is shown the square, and none of the old news" {
  play(() => {
    join("ann")
    _ = send("ann", "add 1 right\n")
    greeting = send("bo", "bo\n")
    expect greeting.contains("+!") and greeting.count(" drops = ") == 1
    expect greeting.ends_with("Welcome, bo. Type help, or try: add 1 left down large\n")
  })
}

test "a name is held until its player leaves" {
  play(() => {
    join("ann")
    expect send("other", "ANN\r\n").ends_with("ann is here already. What else can we call you?\n")
    expect send("other", "bo\r\n").contains("Welcome, bo.")
    expect send("other", "who\n") == "In the square: ann, bo.\n"

    close("ann")
    wait(1s)
    expect send("other", "who\n").ends_with("In the square: bo.\n")
    join("ann")
  })
}

test "of players who ask for one name at once, one gets it" {
  play(() => {
    replies = simulate(only: [], () => tasks.map_index(3, i => send("client-{i}", "ann\n")))
    expect replies.count(reply => reply.contains("Welcome, ann.")) == 1
  })
}

test "a caller whose name is empty or too long is cut off, and nobody hears of them" {
  play(tick: forever, () => {
    join("ann")
    not_a_name = "A name is 1 to 16 letters (a to z) or digits.\n"
    for (size, reply) in [
      (0, not_a_name),
      (17, not_a_name),
      (256, not_a_name),
      (257, "That line is too long.\n"),
    ] {
      _ = receive("caller-{size}")
      expect send_last("caller-{size}", "a".repeat(size) + "\n") == reply
    }

    expect ask("ann", "who") == "In the square: ann."
  })
}

test "a minute's silence in place of a name ends the connection" {
  play(() => {
    _ = send("stranger", each("", "an"))
    wait(57s)
    expect not is_closed("stranger")
    wait(4s)
    expect is_closed("stranger")
  })
}

test "someone who is turned away from a full server is told so, and the others play on" {
  play(tick: forever, max_connections: 2, () => {
    join("ann")
    join("bo")
    wait(each(0s, 2m))  // Players who only listen keep their places too.

    expect send_last("cy", each("", "cy\n")) == "The square is full. Try again later.\n"
    expect send("ann", "add 1 left\n").contains("Umbrella 2 is yours.")
    expect send("bo", "who\n").contains("In the square: ann, bo.\n")

    close("cy")
    close("bo")
    wait(1s)
    join("cy")
  })
}
