// umbrella --listen HOST:PORT [--seed NUMBER] [--tick DURATION]
//
// The Branching Umbrella: a rainy town square that players reach with any line-by-line client.

import cli
import net
import shared_state
import tasks
import server/listener
import ./state { Shared }
import ./talk

type Tick = Duration where it >= 1ms, "has to be at least 1ms"

data Options is cli.Cli {
  listen: net.Address,  // where players connect
  seed: Int?,           // to get the same weather again
  tick: Tick = 500ms,   // how long a drop takes to fall one row
}

// The exit code is 2 for a bad option, and 1 for any other failure.
fn main() {
  Options { listen: address, seed, tick } = cli.read<Options>("umbrella")
  with Shared = state.new(seed else Random.below(Int.max_value())) {
    serve(address, talk.options, tick)
  }
}

// Runs the clock and talks to players, until the server is shut down.
pub fn serve(address: net.Address, options: listener.Options, tick: Duration) {
  has_listened = listener.serve(
    address.host,
    address.port,
    options,
    port => Console.line("listening on {address.line_with_port(port)}"),
    connection => talk.handle_connection(edit connection),
    talk.send_goodbye,
    background: () => run_clock(tick),
  )
  if not has_listened { tasks.quit(1) }
}

// A tick that panics changes nothing, so the next would panic too. It's left to end the server.
fn run_clock(tick: Duration) {
  while tasks.sleep(tick) is :woke {
    shared_state.change(Shared, (state, tx) => state.tick(edit tx))
  }
}
