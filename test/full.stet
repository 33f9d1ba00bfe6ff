// Fills the built server, which is given few file descriptors so that this doesn't take long.
import exec
import net
import settings

const max_files = 64

// Returns what arrives, up to and including some part of it, or until the server hangs up.
fn hear(client: net.Conn, part: Str) -> Text {
  var heard = ""
  while not heard.contains(part) { heard.add((client.next() else break).utf8_lossy()) }
  heard
}

fn main() {
  program = Env.get("PROGRAM") else panic("PROGRAM isn't set")
  port = settings.port("PORT") else panic("PORT isn't set")
  command = exec.any_program(program, ["--listen", "127.0.0.1:{port}"])
  files = exec.ResourceLimit { resource: :files, soft: max_files, hard: max_files }
  :started(server) = exec.start(command, exec.Start {
    output: :pipe,
    error: :inherit,
    limits: [files],
  }) else panic("the server didn't start")

  if Exec.stream(server, :output)?.next() is none { panic("the server didn't start") }

  var players = List<net.Conn>()
  loop {
    client = net.connect("127.0.0.1", port)
    greeting = hear(client, "What's your name?\n")
    if greeting == "The square is full. Try again later.\n" { break }

    if not greeting.ends_with("What's your name?\n") { panic("turned away with `{greeting}`") }
    client.add("player{players.size}\n".bytes)
    if not hear(client, "Welcome").contains("Welcome") { panic("a player wasn't let in") }
    players.push(client)
  }

  if players.size < max_files / 2 { panic("the server was full at {players.size} players") }
  for player in players {
    player.add("scores\n".bytes)
    if not hear(player, "You have kept").contains("You have kept") { panic("a player was dropped") }
  }

  players.clear()
  if exec.stop(server, :term, 10s) is not :exited(0) { panic("the server didn't stop cleanly") }
}
