// These tests play at random, and compare all that each player reads with what happened.
import random { Rng }
import tasks
import server/scenarios { close, wait }
import ../command
import ../contraption
import ../game { Game }
import ../news { Notice }
import ../report
import ../shape { Pose }
import ../state { Shared }
import ./server { join, pass_tick, play, receive, send }

with scenarios, Shared = state.new(1)

// A plain version of the news, in which each notice goes straight to the inboxes of those present.
type Model { game: Game, inboxes: Map<Text, Text> = Map(), watchers: Set<Text> = Set() }

fn Model.tell(edit self, notice: Notice) {
  for name in @inboxes.keys() {
    is_meant = match notice.audience {
      :everyone => true
      :all_but(other) => name != other
      :only(names) => names.has(name)
    }

    if is_meant { @inboxes[name].add("* {notice.text}\n") }
  }
}

fn Model.tell_others(edit self, name: Str, deed: Str) {
  @tell(Notice { audience: :all_but(name), text: "{name} {deed}." })
}

// Carries out a line in the model's own game, and returns any deed that the others should hear of.
fn Model.act(edit self, name: Str, line: Str) -> Text? {
  match command.parse(line) {
    :add(plan) =>
      "fixes umbrella {@game.add(plan, name)} to the {plan.side.name} tip of {plan.parent}"
    :remove(number) => {
      @game.remove(number, name)
      "takes down umbrella {number}"
    }
    :brace(number) => {
      @game.brace(number, name)
      "braces umbrella {number}"
    }
    :unbrace(number) => {
      @game.unbrace(number, name)
      "unbraces umbrella {number}"
    }
    else => none
  }
}

// Each of the next four takes a step on both the server and the model.

fn Model.arrive(edit self, name: Str) {
  join(name)
  @inboxes[name] = ""
  @tell_others(name, "drops in")
}

fn Model.hang_up(edit self, name: Str) {
  close(name)
  wait(1s)
  @inboxes.swap_remove(name)
  @watchers.swap_remove(name)
  @tell_others(name, "leaves")
}

// Returns what the player reads, which has to be all of their news and then a reply with none in
// it.
fn Model.enter(edit self, name: Str, line: Str) -> Text {
  heard = send(name, "{line}\n")
  earlier = replace(edit @inboxes[name], "")
  expect heard.first_bytes(earlier.size) == earlier
  reply = heard[earlier.size..]
  expect not reply.contains("* ") and reply.is_empty() == line.is_empty()

  if (@act(name, line) catch _ { none }) is some(deed) { @tell_others(name, deed) }
  if line == "watch" { @watchers.add(name) } else { @watchers.swap_remove(name) }
  if line == "quit" { @hang_up(name) }
  heard
}

// Returns what the players read, which for each has to be any picture and then all of their news.
fn Model.pass_ticks(edit self, count: Int) -> Text {
  is_picture_due = (@game.ticks + count) / 2 != @game.ticks / 2
  for _ in 0..count {
    pass_tick()
    for event in @game.tick() {
      @tell(report.notice(event))
      if event is :snapped(snap) {
        for notice in report.returned_braces(snap) { @tell(notice) }
      }
    }
  }

  var all_heard = ""
  for name in @inboxes.keys() {
    picture = if is_picture_due and @watchers.has(name) { report.look(@game) } else { "" }
    heard = receive(name)
    expect heard == picture + replace(edit @inboxes[name], "")
    all_heard.add(heard)
  }

  all_heard
}

// Any command, with a number that's small enough to be someone else's, or a line that isn't one.
fn any_line(edit rng: Rng) -> Text {
  number = rng.between(1, 4)
  plan = "{number} left {Pose.all[rng.below(3)].name} large"  // Lopsided branches snap often.
  lines: List<Text> = if rng.below(3) == 0 {
    [
      "look",
      "watch",
      "joints",
      "forecast",
      "forecast {plan}",
      "scores",
      "who",
      "help",
      "quit",
      "dance",
      "add 1",
      "",
    ]
  } else {
    ["add {plan}", "add {plan}", "remove {number}", "brace {number}", "unbrace {number}"]
  }

  lines[rng.below(lines.size)]
}

// Players seldom snap the mast, so this is the sure way to hear of the town's new umbrella.
fn bare_mast() -> Game { game.around(contraption.Contraption()) }

test "through a long game, each player reads just their own news, and all of it before a reply" {
  var model = Model { game: bare_mast() }, rng = random.new(each(1, 2)), heard = ""
  play(bare_mast(), tick: forever, () => {
    for _ in 0..1500 {
      name = ["ann", "bo", "cy"][rng.below(3)]
      match rng.below(30) {
        _ if not model.inboxes.has(name) => model.arrive(name)
        0 => model.hang_up(name)
        1..=2 => heard.add(model.pass_ticks(1))
        3..=4 => heard.add(model.pass_ticks(rng.between(2, 60)))
        else => heard.add(model.enter(name, any_line(edit rng)))
      }
    }
  })

  for kind in [
    " drops in.", " leaves.", " fixes ", " takes down ", " braces umbrella", " unbraces ",
    "* Now it's", "* Whump!", "* Crack!", "* You get", "* You kept", "* The town puts up",
  ] {
    expect heard.contains(kind)
  }
}

// Returns what a player was told about the mast's braces, with their own deeds worded as notices.
// Each figure and refusal has to fit the lines above it.
fn story_of_the_mast(name: Str, heard: Str) -> List<Text> {
  var story = List<Text>()
  for line in heard.lines() {
    braces = story.sum(deed => if deed.contains(" braces ") { 1 } else { -1 })
    if line.starts_with("1 mast") { expect line.contains("/{1100 + 300 * braces} ") }
    if line == "That joint has three braces already." { expect braces == 3 }
    if line.ends_with("braces umbrella 1.") { story.push(line) }
    if line.starts_with("Braced") { story.push("* {name} braces umbrella 1.") }
    if line.starts_with("Unbraced") { story.push("* {name} unbraces umbrella 1.") }
  }

  story
}

test "players who all type at once read the same story as one who only listens" (seed: Int) {
  names = ["ann", "bo", "cy"]
  lines = ["brace 1\n", "brace 1\n", "unbrace 1\n", "joints\n"]
  var rng = random.new(seed)
  bursts = names.map(_ => List.filled_by(12, _ => lines[rng.below(lines.size)]).join(""))
  play(tick: forever, () => {
    join("di")
    for name in names { join(name) }
    heard = simulate(only: [], () => tasks.map_index(3, at => send(names[at], bursts[at])))
    pass_tick()

    story = story_of_the_mast("di", receive("di"))
    for at, name in names {
      expect story_of_the_mast(name, heard[at] + receive(name)) == story
    }
  })
}
