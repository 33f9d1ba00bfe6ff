// Draws the square in plain ASCII, so that any line-by-line client can show it.
import ./crowd { Pedestrian }
import ./shape { Point, Side, Wind, height, width }
import ./square { Square, Wreck }
import ./umbrella { Umbrella }

type Picture { cells: List<u8> = List.filled(width * height, u8(' ')) }

// Rain and wrecks can be outside the picture, and that part of them isn't drawn.
fn Picture.cell(self, at: Point) -> edit u8? {
  if 0 <= at.x < width and 0 <= at.y < height { @cells[at.y * width + at.x] } else { none }
}

fn Picture.put(edit self, at: Point, mark: u8) {
  if edit @cell(at) is some(cell) { cell = mark }
}

fn Picture.write_centered(edit self, middle: Point, text: Str) {
  for at, mark in text.bytes {
    @put(Point { x: middle.x - text.size / 2 + at, y: middle.y }, mark)
  }
}

fn Picture.text(self) -> Text {
  var text = ""
  for y in reverse 0..height {
    text.add("{@cells[y * width..(y + 1) * width].utf8_lossy().trim_end()}\n")
  }

  text
}

pub fn picture(square: Square, pedestrians: [Pedestrian], wind: Wind) -> Text {
  var picture = Picture {}
  for drop in square.air { picture.draw_drop(drop, wind) }
  for wreck in square.wrecks { picture.draw_wreck(wreck) }

  // Stems go behind all the canopies, and folded umbrellas in front.
  umbrellas = square.contraption.umbrellas
  for each in umbrellas {
    if each.is_open { picture.draw_stem(each.joint, each.canopy.hub) }
  }

  for each in umbrellas {
    if each.is_open { picture.draw_canopy(each) }
  }

  for each in umbrellas {
    if each.builder is not none { picture.put(each.joint, '+') }
    if not each.braces.is_empty() { picture.put(each.joint, '&') }
    if not each.is_open { picture.put(each.perch(), '!') }
  }

  for each in pedestrians { picture.draw_pedestrian(each) }
  "{picture.text()}{pavement()}\n"
}

fn pavement() -> Text {
  List.filled_by(width, x => if crowd.doors.has(x) { u8('H') } else { '=' }).utf8_lossy()
}

fn Picture.draw_pedestrian(edit self, pedestrian: Pedestrian) {
  @put(Point { x: pedestrian.x, y: crowd.head_row }, if pedestrian.is_wet { 'x' } else { '@' })
  @put(Point { x: pedestrian.x, y: 0 }, if pedestrian.x % 2 == 0 { 'A' } else { 'I' })
}

// Several drops in one cell make a stream.
fn Picture.draw_drop(edit self, drop: Point, wind: Wind) {
  edit cell = @cell(drop) else return
  cell = if cell != ' ' { ':' } else if wind < 0 { ',' } else if wind > 0 { '`' } else { '\'' }
}

fn Picture.draw_wreck(edit self, wreck: Wreck) {
  @write_centered(wreck.at, "\\{"_".repeat(wreck.radius - 1)}Y{"_".repeat(wreck.radius - 1)}/")
}

fn Picture.draw_stem(edit self, joint: Point, hub: Point) {
  lean = (hub.x - joint.x).sign()
  climb = (hub.y - joint.y).sign()
  mark: u8 = if lean == 0 { '|' } else if lean == climb { '/' } else { '\\' }
  for step in 0..(hub.y - joint.y).abs() {
    @put(Point { x: joint.x + lean * step, y: joint.y + climb * step }, mark)
  }
}

fn Picture.draw_canopy(edit self, umbrella: Umbrella) {
  hub = umbrella.canopy.hub
  radius = umbrella.canopy.radius
  crown = Point { x: hub.x, y: hub.y + 1 }
  @write_centered(crown, "/{"#".repeat(2 * radius - 3)}\\")
  @write_centered(crown, "{umbrella.number}")
  @write_centered(hub, "o{rim_mark(umbrella.canopy.tilt).repeat(2 * radius - 1)}o")
}

// A tilted rim points the way that its water runs.
table rim_mark(tilt: Side?) -> Str {
  none         => "^"
  some(:left)  => "<"
  some(:right) => ">"
}
