// `look` and `watch`.
import server/scenarios { wait }
import ../state { Shared }
import ./server { counts, join, play, receive, send }

with scenarios, Shared = state.new(1)

test "look draws the square as the rain goes on, and the counts add up" {
  play(() => {
    join("ann")
    wait(20s)
    picture = send("ann", "look\n")
    expect picture.contains("/#######1#######") and picture.contains("It's a shower with no wind.")
    expect picture.lines().size == 24 and picture.lines().all(line => line.size < 80)

    [fallen, on_canopies, in_air, on_ground] = counts(picture) else panic("not four counts")
    expect fallen == 40 * 18 and fallen == on_canopies + in_air + on_ground
    expect on_canopies > 0 and in_air > 0 and on_ground > 0
  })
}

test "watch sends a picture every second, until the next line" {
  play(() => {
    join("ann")
    expect send("ann", "watch\n").count(" drops = ") == 1
    wait(10s)
    expect receive("ann").count(" drops = ") == 10

    expect send("ann", "who\n") == "In the square: ann.\n"
    wait(10s)
    expect receive("ann") == ""
  })
}

test "a blank line or a typo stops the pictures too" {
  play(() => {
    join("ann")
    for (line, reply) in [("   \n", ""), ("brace two\n", "Try: brace NUMBER\n")] {
      expect send("ann", "watch\n").contains(" drops = ")
      expect send("ann", line) == reply
      wait(10s)
      expect receive("ann") == ""
    }
  })
}

test "a watcher hears each piece of news once" {
  play(() => {
    join("ann")
    _ = send("ann", "watch\n")

    // These come half a second apart, so some go out with a picture and some without.
    for name in ["bo", "cy", "di", "ed"] {
      join(name)
      wait(400ms)
    }

    wait(3s)
    expect receive("ann").lines().filter(line => line.starts_with("* ")).join(" ")
      == "* bo drops in. * cy drops in. * di drops in. * ed drops in."
  })
}
