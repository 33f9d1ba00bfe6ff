// Handles one connection: it asks for a name, and then answers each line and passes on the news.
import net
import shared_state
import tasks
import server/listener
import ./command { Command }
import ./report
import ./state { Shared, State }
import ./umbrella { Plan }

const max_line_size = 256

pub const options: listener.Options = listener.Options {
  shutdown_timeout: 4s,
  files_per_connection: 0,
  limits: tasks.Limits { cpu: :per_slice(10s), memory: 4 << 20 },
}

// However a connection ends, its Player is dropped, and that frees the name.
unique type Player {
  name: Text,
  place_in_news: Int,
  is_watching: Bool = false,
  last_frame: Int? = none,  // the last one that was sent since they began to watch
} cleanup leave(name)

fn leave(name: Str) { shared_state.change(Shared, (state, _) => state.leave(name)) }

fn Player.wants_frame(self, state: State) -> Bool { @is_watching and @last_frame != state.frame() }

fn Player.is_behind(self) -> Bool {
  shared_state.read(Shared, state => state.news.end() != @place_in_news or @wants_frame(state))
}

// Returns what the player has yet to be sent. A slow watcher skips to the latest picture, and the
// news comes after it so as not to be scrolled away at once.
fn Player.catch_up(edit self) -> Text {
  (picture, frame) = shared_state.read(Shared, state => {
    (if @wants_frame(state) { report.look(state.game.value) } else { "" }, state.frame())
  })

  @last_frame = if @is_watching { frame } else { none }
  picture + @take_news()
}

// Returns the news that the player has yet to be sent, and counts it as sent.
fn Player.take_news(edit self) -> Text {
  (text, place) = shared_state.read(Shared, state => {
    (state.news.since(@place_in_news, @name), state.news.end())
  })

  @place_in_news = place
  text
}

// Why a stay is over.
type Ending =
  | quit(last_lines: Text)  // the news that was waiting, and then the reply
  | read_failed(listener.EndReason)

pub fn handle_connection(edit connection: listener.Connection) {
  connection.send(report.greeting)
  var player = admit(edit connection) else return
  ending = player.stay(edit connection)
  player.end_stay(edit connection, ending)
}

// A line that isn't a name ends the connection, since the client may speak some other protocol.
fn admit(edit connection: listener.Connection) -> Player? {
  loop {
    connection.mark_idle()
    name = command.parse_name(connection.read_line(max_line_size)) else {
      connection.send(report.not_a_name)
      return none
    }

    place_in_news = shared_state.change(Shared, (state, _) => state.join(name)) catch e {
      connection.send(report.join_refusal(e, name))
      continue
    }

    return Player { name, place_in_news }
  }
}

// Answers each line and passes on the news, until the stay is over. If a send fails, as it does
// when a player stops reading, nothing more can be said. So that failure passes up, and drops the
// Player.
fn Player.stay(edit self, edit connection: listener.Connection) -> Ending {
  connection.idle_timeout = forever  // A player may only listen. TCP keepalive drops a dead one.
  connection.read_timeout = 60s
  connection.send(@answer(:look))
  connection.send(report.join_reply(@name))
  loop {
    connection.send(@catch_up())
    connection.mark_idle()  // A shutdown doesn't wait for a connection that is between requests.
    input = connection.read_line_or(max_line_size, state.ticked, () => @is_behind()) catch reason {
      return :read_failed(reason)
    }

    (text, has_quit) = @respond(input else continue)
    if has_quit { return :quit(text) }
    connection.send(text)
  }
}

// A stay ends in this order: the player's last lines are collected, they leave the square, the
// lines are sent, and any goodbye follows.
fn Player.end_stay(take self, edit connection: listener.Connection, ending: Ending) {
  last_lines: Text = match ending {
    :quit(lines) => lines
    :read_failed(:too_long | :idle | :draining) => @take_news()

    // The connection is past use, so they just leave.
    :read_failed(reason) => fail reason
  }

  // Dropping the Player takes them out of the square. That comes before the send, which can wait
  // for a slow reader, who would meanwhile hold their name and miss the news. But at a shutdown
  // everyone goes, and the cleanup is canceled so that nobody is told that the others leave.
  if ending is :read_failed(:draining) { @cancel_cleanup() } else { _ = take self }
  connection.send(last_lines)

  // After `quit`, the listener sends what's left and closes. A failure has it call send_goodbye.
  if ending is :read_failed(reason) {
    connection.flush()  // `send` may hold lines back, and the goodbye goes straight to the socket.
    connection.mark_idle()  // Otherwise the listener sees half a reply, and resets the connection.
    fail reason
  }
}

// The listener calls this whenever a connection ends, unless handle_connection returned normally.
pub fn send_goodbye(socket: net.Conn, reason: listener.EndReason) {
  match reason {
    :full => _ = Net.write(socket, report.square_is_full)
    :draining => _ = Net.write(socket, report.square_is_closing)
    :too_long => _ = Net.write(socket, report.line_too_long)
    :idle | :stopped(_) | :closed | :aborted => {}
  }
}

// Carries out a line. Returns the earlier news followed by the reply, and whether it was `quit`.
fn Player.respond(edit self, line: [u8]) -> (Text, Bool) {
  @is_watching = false
  if line.trim().is_empty() { return ("", false) }

  request = command.parse(line) catch e { return (@take_news() + report.hint(e), false) }
  (@news_then(player => player.answer(request)), request is :quit)
}

// Other tasks only run during a wait, and `reply` can't wait, so nothing happens between the two.
fn Player.news_then(edit self, reply: nonblocking fn(edit Player) -> Text) -> Text {
  earlier = @take_news()
  earlier + reply(edit self)
}

fn Player.answer(edit self, request: Command) -> Text {
  match request {
    :look => shared_state.read(Shared, state => report.look(state.game.value))
    :watch => {
      @is_watching = true
      report.watch_reply
    }
    :add(plan) => add(plan, @name)
    :remove(number) => remove(number, @name)
    :brace(number) => brace(number, @name)
    :unbrace(number) => unbrace(number, @name)
    :joints => shared_state.read(Shared, state => report.joints(state.game.value))
    :forecast =>
      shared_state.read(Shared, state => report.forecast(state.game.square.contraption, @name))
    :forecast_plan(plan) => forecast_plan(plan, @name)
    :scores => shared_state.read(Shared, state => report.scores(state.game.credits, @name))
    :who => shared_state.read(Shared, state => report.who(state.player_names()))
    :help => report.help
    :quit => report.quit_reply
  }
}

fn add(plan: Plan, name: Str) -> Text {
  number = shared_state.change(Shared, (state, _) => state.add(plan, name)) catch reason {
    return report.add_refusal(reason, plan)
  }

  report.add_reply(number, plan)
}

fn remove(number: Int, name: Str) -> Text {
  in_hand = shared_state.change(Shared, (state, _) => state.remove(number, name)) catch reason {
    return report.remove_refusal(reason, number)
  }

  report.remove_reply(number, in_hand)
}

fn brace(number: Int, name: Str) -> Text {
  in_hand = shared_state.change(Shared, (state, _) => state.brace(number, name)) catch reason {
    return report.brace_refusal(reason, number)
  }

  report.brace_reply(number, in_hand)
}

fn unbrace(number: Int, name: Str) -> Text {
  in_hand = shared_state.change(Shared, (state, _) => state.unbrace(number, name)) catch reason {
    return report.unbrace_refusal(reason, number)
  }

  report.unbrace_reply(number, in_hand)
}

fn forecast_plan(plan: Plan, name: Str) -> Text {
  shared_state.read(Shared, state => {
    report.forecast_plan(state.game.square.contraption, plan, name) catch reason {
      report.add_refusal(reason, plan)
    }
  })
}
