// Plays on the built server with a crowd of players, over real sockets.
import exec
import net
import settings
import unix

const player_count = 300

// Sends a line, and returns all that arrives up to and including some part of the reply.
fn ask(client: net.Conn, line: Str, part_of_reply: Str) -> Text {
  client.add("{line}\n".bytes)
  var heard = ""
  while not heard.contains(part_of_reply) {
    heard.add((client.next() else panic("the server hung up before {part_of_reply}")).utf8_lossy())
  }

  heard
}

fn check_counts(heard: Str) {
  line = heard.lines().first_where(line => line.contains(" drops = ")) else panic("no counts")
  [fallen, on_canopies, in_air, on_ground] =
    line.words().filter_map(word => word.to_int()) else panic("not four counts")
  if fallen != on_canopies + in_air + on_ground { panic("the counts don't add up: {line}") }
}

fn main() {
  program = Env.get("PROGRAM") else panic("PROGRAM isn't set")
  port = settings.port("PORT") else panic("PORT isn't set")
  command =
    exec.any_program(program, ["--listen", "127.0.0.1:{port}", "--tick", "10ms", "--seed", "1"])
  :started(server) = exec.start(command, exec.Start { output: :pipe, error: :inherit })
    else panic("the server didn't start")
  if Exec.stream(server, :output)?.next() is none { panic("the server didn't start") }

  var players = List<net.Conn>()
  for number in 0..player_count {
    player = net.connect("127.0.0.1", port)
    check_counts(ask(player, "player{number}", "Welcome"))
    players.push(player)
  }

  // Everyone wants the same rib tip.
  for player in players { player.add("add 1 left down large\n".bytes) }
  var winners = List<Int>()
  for at, player in players {
    heard = ask(player, "who", "In the square")
    if heard.contains("is yours") {
      winners.push(at)
    } else if not heard.cut_text("already holds umbrella 2.").0.contains("fixes umbrella 2 ") {
      panic("player{at} was refused the rib tip before hearing who took it")
    }
  }

  [winner] = winners else panic("{winners.size} players got the same rib tip")

  // Everyone tries to take it down, and its builder then puts it back.
  for player in players { player.add("remove 2\n".bytes) }
  for at, player in players {
    took_it_down = ask(player, "who", "In the square").contains("Took down umbrella 2.")
    if took_it_down != (at == winner) { panic("player{at} got the wrong answer to remove") }
  }

  _ = ask(players[winner], "add 1 left down large", "Umbrella 2 is yours.")

  // Everyone wants to brace the mast, and is then shown who did.
  for player in players { player.add("brace 1\n".bytes) }
  var bracers = List<Text>()
  for at, player in players {
    if ask(player, "who", "In the square").contains("Braced umbrella 1.") {
      bracers.push("player{at}")
    }
  }

  if bracers.size != 3 { panic("{bracers.size} players braced the same joint") }
  for player in players {
    _ = ask(player, "forecast 1 right", "braced by {bracers.sorted().join(", ")}\n")
  }

  // The others watch without reading, which mustn't hold up the game.
  for at, player in players {
    if at != winner { player.add("watch\n".bytes) }
  }

  _ = ask(players[winner], "", "You kept")
  check_counts(ask(players[winner], "look", " on the ground"))
  _ = ask(players[winner], "scores", " player{winner}\nYou have kept")
  _ = ask(players[winner], "x".repeat(257), "That line is too long.")

  players.clear()
  stopped = exec.stop(server, :term, 10s)
  if stopped is not :exited(0) and Process.system() is not :windows {
    panic("the server didn't stop cleanly")
  }
}
