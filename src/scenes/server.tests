// How a scene starts a game and talks to it. The server is the real one, on a simulated network and
// clock. A file of scenes says `with scenarios, Shared = state.new(1)`, so that `play` and
// `pass_tick` reach the same state.
import cli
import net
import shared_state
import server/listener
import server/scenarios { write_bytes }
import ../game { Game }
import ../main
import ../state { Shared }
import ../talk

// An Address can only come from a command line.
data Flags is cli.Cli { listen: net.Address }

// Serves a game while the scene runs. The defaults are those of `--seed 1`, and `tick: forever`
// stops the clock.
pub fn play(
  start: Game = game.new(1),
  tick: Duration = 500ms,
  max_connections: Int? = talk.options.max_connections,
  scene: fn(),
) {
  state.start_from(start)
  scenarios.run(
    () => {
      address = cli.read<Flags>("umbrella").listen
      main.serve(address, listener.Options { ..talk.options, max_connections }, tick)
      0
    },
    settings: ["--listen", "127.0.0.1:8090"],
    scene,
  )
}

// Moves the game on by one tick, with no time passing.
pub fn pass_tick() {
  shared_state.change(Shared, (state, tx) => state.tick(edit tx))
}

// Sends text on the named connection, which stays open, and returns what arrives within a second.
pub fn send(connection: Str, text: Str) -> Text {
  write_bytes(connection, text, 1s).bytes().utf8_lossy()
}

pub fn receive(connection: Str) -> Text { send(connection, "") }

// Like `send`, but the server has to close the connection after what it says.
pub fn send_last(connection: Str, text: Str) -> Text {
  reply = write_bytes(connection, text, 1s)
  expect reply.is_closed()
  reply.bytes().utf8_lossy()
}

// Sends text, and leaves the replies unread.
pub fn send_without_reading(connection: Str, text: Str) { _ = write_bytes(connection, text, 0s) }

// Reads all that's waiting on a connection, and returns whether the server has closed it.
pub fn is_closed(connection: Str) -> Bool { write_bytes(connection, "", 1s).is_closed() }

// Sends a line, and returns what arrives on one line, with " | " between lines, and single spaces
// within them.
pub fn ask(name: Str, line: Str) -> Text {
  send(name, "{line}\n").lines().map(each => each.words().list().join(" ")).join(" | ")
}

// Returns the news that's waiting. With the clock stopped, it takes a line to have it sent.
pub fn news(name: Str) -> Text { ask(name, "") }

// Returns each joint's load and strength, as `joints` shows them.
pub fn figures(name: Str) -> List<Text> {
  ask(name, "joints").split_text(" load ").list()[1..].map(rest => copy rest.cut(' ').0)
}

// Returns the counts under a picture: the drops that have fallen, and then where they are.
pub fn counts(picture: Str) -> List<Int> {
  line = picture.lines().first_where(line => line.contains(" drops = ")) else panic("no counts")
  line.words().filter_map(word => word.to_int())
}

// Connects as `name`, on a connection that's called the same.
pub fn join(name: Str) {
  expect send(name, "{name}\n")
    .ends_with("Welcome, {name}. Type help, or try: add 1 left down large\n")
}

// Has each of them join, and read the news of the others who do.
pub fn gather(names: [Str]) {
  for name in names { join(name) }
  for name in names { _ = ask(name, "who") }
}
