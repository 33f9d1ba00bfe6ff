// The latest notices, which all players read from one list. Each keeps their own place in it, so a
// slow reader costs nothing and holds nobody up.
import shared_state { Queue, Visitor }

const max_notices = 1000

pub type Audience = everyone | all_but(Text) | only(Set<Text>)

fn Audience.includes(self, name: Str) -> Bool {
  match self {
    :everyone => true
    :all_but(other) => other != name
    :only(names) => names.has(name)
  }
}

pub data Notice { audience: Audience, text: Text }

pub type News { notices: Queue<Notice> = Queue(), forgotten: Int = 0 }

pub fn News.new() -> News { News {} }

pub fn News.visit_tables(edit self, edit visitor: Visitor) { @notices.visit(edit visitor) }

// How many notices there have ever been. This is the place of a reader who is up to date.
pub fn News.end(self) -> Int { @forgotten + @notices.size() }

pub fn News.post(edit self, take notice: Notice) {
  @notices.push_back(notice)
  if @notices.size() > max_notices {
    @notices.pop_front()
    @forgotten += 1
  }
}

// Returns a line for each of this reader's notices, from `place` on.
pub fn News.since(self, place: Int, reader: Str) -> Text {
  var text = if place < @forgotten { "* You missed some news.\n" } else { "" }
  for at in max(place - @forgotten, 0)..@notices.size() {
    notice = @notices.get(at) else panic("the loop stays inside the queue")
    if notice.audience.includes(reader) { text.add("* {notice.text}\n") }
  }

  text
}

test "a reader gets the notices that are meant for them" {
  var news = News()
  news.post(Notice { audience: :everyone, text: "one" })
  news.post(Notice { audience: :all_but("ann"), text: "two" })
  news.post(Notice { audience: :only(Set.of(["ann", "cy"])), text: "three" })
  expect news.since(0, "ann") == "* one\n* three\n"
  expect news.since(1, "bo") == "* two\n"
  expect news.since(news.end(), "ann") == ""
}

test "a reader who falls too far behind is told so" {
  var news = News()
  for number in 0..=max_notices { news.post(Notice { audience: :everyone, text: "{number}" }) }
  expect news.since(0, "ann").starts_with("* You missed some news.\n* 1\n")
  expect news.since(1, "ann").starts_with("* 1\n")
  expect news.since(max_notices, "ann") == "* 1000\n"
}
