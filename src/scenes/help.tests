// What `help` has to mention.
import server/scenarios
import ../state { Shared }
import ./server { join, play, send }

with scenarios, Shared = state.new(1)

test "help names every command" {
  play(() => {
    join("ann")
    help = send("ann", "help\n")
    for word in [
      "look", "watch", "add", "remove", "brace", "unbrace", "joints", "forecast", "scores", "who",
      "help", "quit",
    ] {
      expect help.lines().any(line => line.starts_with("{word} "))
    }
  })
}

test "help says to build beyond the town's shelter" {
  play(() => {
    join("ann")
    expect send("ann", "help\n")
      .replace("\n", " ")
      .contains(
        "you get a credit if you sheltered them at a step where the town's umbrella didn't."
          + " So build beyond the town's shelter."
      )
  })
}

test "help says that real loads can exceed a forecast" {
  play(() => {
    join("ann")
    expect send("ann", "help\n").contains("Real loads can exceed a forecast.")
  })
}
