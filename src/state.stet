// The state that all connections share. A change runs on a draft, so if it fails or panics, the
// state stays as it was and the other connections carry on.
import shared_state { SharedState, Table, Tx, Visitor }
import tasks
import ./contraption {
  AddRefusal, BraceRefusal, RemoveRefusal, UnbraceRefusal, braces_on, can_add, can_remove,
  only_braces_change,
}
import ./game { Game }
import ./news { News, Notice }
import ./report
import ./umbrella { Plan, Umbrella }

// Credits are never forgotten, so once this many names have some, a name needs a stake to get in.
const max_builders = 10_000

const ticks_per_frame = 2

pub shared port Shared = SharedState<State>

// The connections are woken once a tick, and send any news that's waiting. Waking them for each
// notice would cost a write for every pair of players when a crowd arrives.
pub const ticked = tasks.Notify.new()

pub type State {
  pub readonly game: Frozen<Game>,  // so that only a change to the game has to copy it
  pub readonly news: News = News(),
  players: Table<Text, Bool> = Table(),
}
  // Coming, going and building leave everyone's credits alone, and a tick takes none away.
  claim every method except [tick] { identical(@game.credits, old @game.credits) }
  claim every method {
    every name: Text { @game.credits.of(name) >= (old @game.credits).of(name) }
  }

  // Nothing that a player does moves, changes or replaces an umbrella that's already up, apart from
  // the braces on its joint, and `remove`.
  claim every method except [tick, remove, brace, unbrace] {
    (old @game.square.contraption.umbrellas).is_prefix_of(@game.square.contraption.umbrellas)
  }

  claim every method except [tick, remove] {
    every i, was in old @game.square.contraption.umbrellas {
      @game.square.contraption.umbrellas.get(i) is some(now)
        and now == Umbrella { ..was, braces: now.braces }
    }
  }

fn State.visit_tables(edit self, edit visitor: Visitor) {
  @news.visit_tables(edit visitor)
  @players.visit(edit visitor)
}

pub fn new(seed: Int) -> SharedState<State> {
  shared_state.new(State { game: Frozen.of(game.new(seed)) }, State.visit_tables)
}

pub fn State.tick(edit self, edit tx: Tx) {
  for event in @game.edit_value(game => game.tick()) {
    @news.post(report.notice(event))
    if event is :snapped(snap) {
      for notice in report.returned_braces(snap) { @news.post(notice) }
    }
  }

  tx.wake_all(ticked)
}

// The number of the picture that a watcher should have now.
pub fn State.frame(self) -> Int { @game.ticks / ticks_per_frame }

pub fn State.add(edit self, plan: Plan, builder: Str) -> Int fails AddRefusal {
  claim succeeds == can_add(old @game.square.contraption.umbrellas, plan)

  number = @game.edit_value(game => game.add(plan, builder))
  @news.post(report.add_news(builder, number, plan))

  number
}

// Returns how many braces the builder now has in hand.
pub fn State.remove(edit self, number: Int, builder: Str) -> Int fails RemoveRefusal {
  // A refusal changes nothing, and makes no news.
  claim if fails { identical(self, old self) }
  claim succeeds == can_remove(old @game.square.contraption.umbrellas, number, builder)
  claim if succeeds {
    umbrellas = @game.square.contraption.umbrellas
    umbrellas == (old @game.square.contraption.umbrellas).filter(each => each.number != number)
      and result + braces_on(umbrellas, builder) == 4
  }

  @game.edit_value(game => game.remove(number, builder))
  @news.post(report.remove_news(builder, number))

  @game.square.contraption.braces_in_hand(builder)
}

// Returns how many braces the owner has left in hand.
pub fn State.brace(edit self, number: Int, owner: Str) -> Int fails BraceRefusal {
  claim if fails {
    @game.square.contraption.umbrellas == old @game.square.contraption.umbrellas
  }

  claim if succeeds {
    umbrellas = @game.square.contraption.umbrellas
    only_braces_change(old @game.square.contraption.umbrellas, umbrellas, number, owner, 1)
      and result + braces_on(umbrellas, owner) == 4
  }

  @game.edit_value(game => game.brace(number, owner))
  @news.post(report.brace_news(owner, number))
  @game.square.contraption.braces_in_hand(owner)
}

// Returns how many braces the owner now has in hand.
pub fn State.unbrace(edit self, number: Int, owner: Str) -> Int fails UnbraceRefusal {
  claim if fails {
    @game.square.contraption.umbrellas == old @game.square.contraption.umbrellas
  }

  claim if succeeds {
    umbrellas = @game.square.contraption.umbrellas
    only_braces_change(old @game.square.contraption.umbrellas, umbrellas, number, owner, -1)
      and result + braces_on(umbrellas, owner) == 4
  }

  @game.edit_value(game => game.unbrace(number, owner))
  @news.post(report.unbrace_news(owner, number))
  @game.square.contraption.braces_in_hand(owner)
}

pub type JoinError = name_in_use | too_many_builders

// Returns the new player's place in the news.
pub fn State.join(edit self, name: Str) -> Int fails JoinError {
  // A full list turns away just those who have nothing here.
  claim (fails :name_in_use) == (old @players).has(name)
  claim if not (old @players).has(name) {
    umbrellas = old @game.square.contraption.umbrellas
    succeeds
      == ((old @game.credits).builder_count() < 10_000
        or (old @game.credits).of(name) > 0
        or braces_on(umbrellas, name) > 0
        or any each in umbrellas { each.builder == name })
  }

  // It never strands an umbrella or a brace, by keeping out the only one who can take it down.
  claim if fails :too_many_builders {
    @game.square.contraption.braces_in_hand(name) == 4 and every number: Int {
      not can_remove(@game.square.contraption.umbrellas, number, name)
    }
  }

  if @players.has(name) { fail JoinError.name_in_use }
  if @game.credits.builder_count() >= max_builders and not @game.has_stake(name) {
    fail JoinError.too_many_builders
  }

  @players.put(name, true)
  @news.post(report.join_news(name))
  @news.end()
}

pub fn State.leave(edit self, name: Str) {
  @players.remove(name)
  @news.post(report.leave_news(name))
}

pub fn State.player_names(self) -> List<Text> { @players.keys().sorted() }
