// How a stay ends: by `quit`, a hang-up, a bad line, not reading or a shutdown.
import server/scenarios { checkpoint, close, send_sigterm, wait }
import ../state { Shared }
import ./server {
  ask, counts, gather, is_closed, join, news, play, receive, send, send_last, send_without_reading,
}

with scenarios, Shared = state.new(1)

test "quit says goodbye" {
  play(() => {
    join("ann")
    expect send_last("ann", "quit\nwho\n") == "Stay dry.\n"
  })
}

test "however far behind a player is when they quit, they hear just what happened before they left" {
  // A send waits once 64 KB is unread. After 99 and 78 of these, that's partway through "Stay dry."
  backlog = "look\n".repeat(each(0, 50, 99, 100, 150, 200, 250)) + "who\n".repeat(each(0, 78))
  play(tick: forever, () => {
    for name in ["ann", "bo"] { join(name) }
    send_without_reading("bo", "{backlog}quit\n")
    wait(1s)
    has_left = send("ann", "brace 1\n").contains("* bo leaves.\nBraced umbrella 1.")

    heard = receive("bo")
    expect heard.ends_with("Stay dry.\n")
    expect heard.count("* ann braces umbrella 1.\n") == if has_left { 0 } else { 1 }
  })
}

test "a line that's cut short by a hang-up isn't carried out" {
  play(tick: forever, () => {
    gather(["ann", "bo"])
    _ = ask("bo", "brace 1")
    send_without_reading("bo", "add 1 left")
    close("bo")
    wait(1s)
    expect ask("ann", "joints")
      == "* bo braces umbrella 1. | * bo leaves. | 1 mast the town load 110/1400 balanced 0 drops"
  })
}

test "a typo is forgiven, but a bad name or an endless line ends the connection" {
  play(() => {
    join("ann")
    expect send("ann", "\ndance\n") == "I don't follow. Type help for the commands.\n"

    expect send_last("stranger", "EHLO example\nwho\n").ends_with("letters (a to z) or digits.\n")

    expect send_last("ann", "x".repeat(300)) == "That line is too long.\n"
  })
}

test "a word after quit or help is a typo, and the player stays" {
  play(tick: forever, () => {
    join("ann")
    for line in ["quit now", "help add"] {
      expect ask("ann", line) == "I don't follow. Type help for the commands."
    }

    expect ask("ann", "who") == "In the square: ann."
  })
}

test "a line may have 256 bytes and a name 16, and no more" {
  play(() => {
    name = "a".repeat(16)
    join(name)
    ending = each("\n", "\r\n")
    expect send(name, "who".pad_end(256) + ending) == "In the square: {name}.\n"

    expect send_last(name, "who".pad_end(257) + ending) == "That line is too long.\n"
  })
}

test "a player whose line is too long gets their news before they're sent away" {
  play(tick: 1m, () => {
    gather(["ann", "bo"])
    _ = ask("ann", "brace 1")
    expect send_last("bo", "x".repeat(300)) == "* ann braces umbrella 1.\nThat line is too long.\n"
  })
}

test "a minute's silence in the middle of a line ends the connection, and frees the name" {
  play(() => {
    join("ann")
    _ = send("ann", each("who\n", "watch\n"))
    _ = send("ann", "add 1 left")
    for _ in 0..5 {
      wait(10s)
      expect not is_closed("ann")  // This listens for up to a second more.
    }

    wait(10s)
    expect is_closed("ann")
    expect send("other", "ann\n").contains("Welcome, ann.")
    expect send("other", "joints\n").lines().size == 1
  })
}

test "a player who stalls in the middle of a line gets their news before they're cut off" {
  play(tick: forever, () => {
    gather(["ann", "bo"])
    _ = send("bo", "add 1")
    _ = ask("ann", "brace 1")
    wait(1m)
    expect send_last("bo", "") == "* ann braces umbrella 1.\n"
  })
}

test "a player may only listen, for as long as they like" {
  play(() => {
    join("ann")
    wait(15m)
    expect receive("ann").starts_with("* Now it's ")
    expect send("ann", "who\n").ends_with("In the square: ann.\n")
  })
}

test "a player who stops reading doesn't hold up the others" {
  play(() => {
    join("ann")
    send_without_reading("ann", "look\n".repeat(500))
    join("bo")
    before = counts(send("bo", "look\n"))[0]
    wait(10s)
    expect counts(send("bo", "look\n"))[0] >= before + 20 * 18
  })
}

test "a player who reads nothing for a minute is cut off, and their brace stays on" {
  play(tick: forever, () => {
    gather(["ann", "bo"])
    _ = ask("bo", "brace 1")
    expect news("ann") == "* bo braces umbrella 1."

    send_without_reading("bo", "look\n".repeat(500))
    wait(50s)
    expect ask("ann", "who") == "In the square: ann, bo."
    wait(40s)
    expect ask("ann", "who") == "* bo leaves. | In the square: ann."

    close("bo")
    join("bo")
    expect ask("bo", "unbrace 1") == "Unbraced umbrella 1. Braces in hand: 4."
  })
}

test "a shutdown doesn't wait for an idle player" {
  play(() => {
    join("ann")
    since = checkpoint()
    send_sigterm()
    expect since.exit_codes() == [0]
    elapsed_ms = checkpoint().at - since.at
    expect elapsed_ms < 1000
    expect receive("ann") == "The square is closing.\n"
  })
}

test "a shutdown doesn't wait for a caller who has given no name" {
  play(tick: forever, () => {
    expect receive("caller").ends_with("What's your name?\n")
    since = checkpoint()
    send_sigterm()
    expect since.exit_codes() == [0]
    elapsed_ms = checkpoint().at - since.at
    expect elapsed_ms < 1000
    expect receive("caller") == "The square is closing.\n"
  })
}

test "a player gets their news before the square closes" {
  play(tick: 1m, () => {
    gather(["ann", "bo"])
    _ = ask("ann", "quit")
    since = checkpoint()
    send_sigterm()
    expect since.exit_codes() == [0]
    expect receive("bo") == "* ann leaves.\nThe square is closing.\n"
  })
}

test "when the square closes, nobody is told that the others leave" {
  play(tick: 1m, () => {
    gather(["ann", "bo"])
    send_sigterm()
    for name in ["ann", "bo"] { expect receive(name) == "The square is closing.\n" }
  })
}
