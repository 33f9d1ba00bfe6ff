// The state that all connections share. A change runs on a draft, so if it fails or panics, the
// state stays as it was and the other connections carry on.
import shared_state { SharedState, Table, Visitor }

pub shared port Shared = SharedState<State>

pub type State { players: Table<Text, Bool> = Table() }

fn State.visit_tables(edit self, edit visitor: Visitor) { @players.visit(edit visitor) }

pub fn new() -> SharedState<State> { shared_state.new(State {}, State.visit_tables) }

// Returns false if someone in the square already has this name.
pub fn State.join(edit self, name: Str) -> Bool {
  if @players.has(name) { return false }
  @players.put(name, true)
  true
}

pub fn State.leave(edit self, name: Str) { @players.remove(name) }

pub fn State.player_names(self) -> List<Text> { @players.keys().sorted() }
