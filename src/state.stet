// The state that all connections share. A change runs on a draft, so if it fails or panics, the
// state stays as it was and the other connections carry on.
import shared_state { SharedState, Table, Visitor }
import ./contraption { Refusal }
import ./game { Game }
import ./umbrella { Plan }

pub shared port Shared = SharedState<State>

pub type State {
  pub readonly game: Frozen<Game>,  // so that only a change to the game has to copy it
  players: Table<Text, Bool> = Table(),
}

fn State.visit_tables(edit self, edit visitor: Visitor) { @players.visit(edit visitor) }

pub fn new(seed: Int) -> SharedState<State> {
  shared_state.new(State { game: Frozen.of(game.new(seed)) }, State.visit_tables)
}

pub fn State.tick(edit self) { _ = @game.edit_value(game => game.tick()) }

pub fn State.add(edit self, plan: Plan, builder: Str) -> Int fails Refusal {
  @game.edit_value(game => game.add(plan, builder))
}

// Returns false if someone in the square already has this name.
pub fn State.join(edit self, name: Str) -> Bool {
  if @players.has(name) { return false }
  @players.put(name, true)
  true
}

pub fn State.leave(edit self, name: Str) { @players.remove(name) }

pub fn State.player_names(self) -> List<Text> { @players.keys().sorted() }
