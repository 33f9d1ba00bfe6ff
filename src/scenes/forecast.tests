// `forecast`, with a plan and without one.
import server/scenarios { close }
import ../contraption
import ../game
import ../state { Shared }
import ./server { ask, gather, join, news, play }

with scenarios, Shared = state.new(1)

test "a forecast names the owner of each brace, and is the same on coming back" {
  play(tick: forever, () => {
    gather(["ann", "bo"])
    expect ask("ann", "forecast") == "1 storm 160/1100 | Braces in hand: 4."

    _ = ask("ann", "add 1 left down large")
    _ = ask("bo", "brace 2")
    for number in [2, 2, 1, 1] { _ = ask("ann", "brace {number}") }
    joints = "1 storm 614/1700 braced by ann, ann | 2 storm 198/1600 braced by ann, ann, bo"
    expect ask("ann", "forecast") == "{joints} | Braces in hand: 0."

    _ = ask("ann", "quit")
    close("ann")
    gather(["ann"])
    _ = news("bo")
    expect ask("ann", "forecast") == "{joints} | Braces in hand: 0."
    expect ask("bo", "forecast") == "{joints} | Braces in hand: 3."
  })
}

test "a forecast of a plan changes nothing, and makes no news" {
  play(tick: forever, () => {
    gather(["ann", "bo"])
    expect ask("ann", "forecast 1 left down large")
      == "1 storm 496/1100 | 2 storm 168/700 planned | Braces in hand: 4."
    expect news("bo") == ""
    expect ask("bo", "add 1 left").starts_with("Umbrella 2 is yours.")
  })
}

test "a forecast of a plan warns of the joints that it would put at risk" {
  branch = contraption.built_from([("ann", 1, :left, :down), ("ann", 2, :left, :up)])
  play(game.around(branch), tick: forever, () => {
    join("ann")
    expect ask("ann", "forecast 3 left up large")
      == "1 storm 1567/1100 at risk | 2 storm 840/700 at risk | 3 storm 294/400"
        + " | 4 storm 80/400 planned | Braces in hand: 4."
  })
}

test "a forecast of a plan that add would refuse gives only the refusal" {
  play(tick: forever, () => {
    join("ann")
    _ = ask("ann", "add 1 left down")
    for (plan, reply) in [
      ("1", "Try: forecast [NUMBER left|right [up|out|down] [small|medium|large]]"),
      ("9 left", "There's no umbrella 9."),
      ("1 right giant", "Only the town has a giant umbrella."),
      ("2 left", "Umbrella 2 is still folded."),
      ("1 left", "That rib tip already holds umbrella 2."),
    ] {
      expect ask("ann", "forecast {plan}") == reply
    }
  })
}
