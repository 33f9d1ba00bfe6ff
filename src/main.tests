// The command line. These tests run main itself, and those in scenes/ play the game.
import server/scenarios { checkpoint, run_command, send_sigterm, wait }
import ./game
import ./report
import ./scenes/server { ask, counts, join, receive, send, send_last }

with scenarios, Shared = state.new(1)

test "README's first game runs as shown" {
  scenarios.run(main, settings: ["--listen", "127.0.0.1:8090", "--seed", "1"], () => {
    expect receive("ann") == "The Branching Umbrella. It's raining. What's your name?\n"
    join("ann")
    expect ask("ann", "add 1 left down large") == "Umbrella 2 is yours. It needs 16 drops to open."
    expect ask("ann", "brace 2") == "Braced umbrella 2. Braces in hand: 3."
    wait(30.2s)  // That's just past the first credit.
    expect receive("ann")
      == "* Whump! Umbrella 2 (ann's) springs open.\n* You kept the mayor dry. +1\n"
    expect send_last("ann", "quit\n") == "Stay dry.\n"
  })
}

test "--tick sets the pace of the game" {
  scenarios.run(main, settings: ["--listen", "127.0.0.1:8090", "--tick", "100ms"], () => {
    join("ann")
    before = counts(send("ann", "look\n"))[0]
    wait(1900ms)  // The reply took the other 100 ms.
    expect counts(send("ann", "look\n"))[0] == before + 20 * 18
  })
}

test "--seed picks the game, and a tick is half a second unless it's set" {
  seed = each(1, 2)
  var expected = game.new(seed)
  for _ in 0..40 { _ = expected.tick() }

  scenarios.run(main, settings: ["--listen", "127.0.0.1:8090", "--seed", "{seed}"], () => {
    join("ann")
    wait(20s)
    expect send("ann", "look\n") == report.look(expected)

    since = checkpoint()
    send_sigterm()
    expect since.exit_codes() == [0]
  })
}

test "a bad or missing option is named, and the exit code is 2" {
  (arguments, complaint) =
    each(("--listen 127.0.0.1:0 --tick 0ms", "has to be at least 1ms"), ("", "--listen is needed"))
  scenarios.run(main, autostart: false, () => {
    refused = run_command(arguments)
    expect refused.exit_code == 2 and refused.stderr.contains(complaint)
  })
}

test "a second server on the same port exits with 1, and the first one's players play on" {
  scenarios.run(main, settings: ["--listen", "127.0.0.1:8090"], () => {
    join("ann")
    second = run_command("--listen 127.0.0.1:8090")
    expect second.exit_code == 1 and not (second.stdout + second.stderr).contains("listening on")
    expect ask("ann", "who") == "In the square: ann."
  })
}
