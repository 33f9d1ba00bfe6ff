import ./umbrella { Plan }

test "a picture shows stems, canopies, tips and folded umbrellas" {
  var square = square.new()
  _ = square.add(Plan { parent: 1, side: :left, pose: :down, model: :medium }, "ann")
  _ = square.add(Plan { parent: 1, side: :right, pose: :out, model: :small }, "bo")
  _ = square.rain(List.filled(12, 35) + List.filled(8, 45), 0)
  for _ in 0..60 { _ = square.rain([], 0) }
  _ = square.add(Plan { parent: 3, side: :right, pose: :up, model: :small }, "bo")
  _ = square.rain([-1, 0, 2, 2, 78, 79], 0)

  lines = picture(square, [], 0).lines().map(line => copy line)
  expect lines.size == 22 and lines[0] == "' :{" ".repeat(75)}'"
  expect lines[21] == "===H{"=======H".repeat(9)}==="
  expect lines[7..16].map(line => line[22..]).join("\n")
    == [
      `                           /#3#\`,
      `                          o>>>>>+!`,
      `                            /`,
      `         /#######1#######\ /`,
      `        +^^^^^^^^^^^^^^^^^+`,
      `       /         |`,
      ` /###2###\       |`,
      `o<<<<<<<<<o      |`,
      `                 |`,
    ].join("\n")
}

test "a folded umbrella is one mark beside its tip, and changes nothing else in the picture" {
  var square = square.new()
  before = picture(square, [], 0)
  expect not before.contains("+")

  _ = square.add(Plan { parent: 1, side: :left, pose: :out, model: :large }, "ann")
  expect picture(square, [], 0) == before.replace(" o^", "!+^")
}

test "a picture shows who is dry and who is wet" {
  var wet = Pedestrian("a poet", 3, 11)
  wet.walk([Point { x: 4, y: 1 }], [], 0)
  lines =
    picture(square.new(), [wet, Pedestrian("a bride", 11, 3)], 0).lines().map(line => copy line)
  expect lines[19].starts_with("    x      @ ") and lines[20].starts_with("    A      I ")
}

test "rain is drawn slanting the way that it's blown" {
  (wind, mark, drift) = each((-2, ",", -2), (-1, ",", -1), (0, "'", 0), (1, "`", 1), (2, "`", 2))
  var square = square.new()
  for columns in [[5], [], [5]] { _ = square.rain(columns, wind) }

  lines = picture(square, [], wind).lines().map(line => copy line)
  expect lines[..3] == ["     {mark}", "", "{" ".repeat(5 + drift)}{mark}"]
}

test "a stem is drawn from its rib tip toward its canopy" {
  var square = square.new()
  _ = square.add(Plan { parent: 1, side: :left, pose: :out, model: :small }, "ann")
  _ = square.add(Plan { parent: 1, side: :right, pose: :down, model: :medium }, "bo")
  _ = square.rain(List.filled(8, 35) + List.filled(12, 45), 0)
  for _ in 0..60 { _ = square.rain([], 0) }

  lines = picture(square, [], 0).lines().map(line => copy line)
  expect lines[7..16].map(line => line[24..]).join("\n")
    == [
      ` /#2#\`,
      `o<<<<<o`,
      `    \`,
      `     \ /#######1#######\`,
      `      +^^^^^^^^^^^^^^^^^+`,
      `               |         \`,
      `               |       /###3###\`,
      `               |      o>>>>>>>>>o`,
      `               |`,
    ].join("\n")
}

test "a wreck is drawn upside down as it falls, with nothing left standing" {
  var square = square.new()
  _ = square.rain(List.filled(2000, 39), 0)
  while square.settle(0).is_empty() { _ = square.rain([], 0) }
  for _ in 0..3 { _ = square.tidy() }

  drawn = picture(square, [], 0)
  expect drawn.lines()[14] == " ".repeat(30) + `\________Y________/`
  expect not drawn.contains("#") and not drawn.contains("|")
}

test "a braced joint is one mark, and the mast's is at its foot, behind any pedestrian" {
  var square = square.new()
  _ = square.add(Plan { parent: 1, side: :left, pose: :down, model: :large }, "ann")
  _ = square.rain(List.filled(each(0, 16), 29), 0)
  for _ in 0..60 { _ = square.rain([], 0) }

  before = picture(square, [], 0)
  square.brace(2, "bo")
  expect picture(square, [], 0) == before.replace("+^", "&^") and before.count("+^") == 1

  square.brace(1, "bo")
  expect picture(square, [], 0).lines()[20] == " ".repeat(39) + "&"
  expect picture(square, [Pedestrian("a poet", 39, 43)], 0).lines()[20] == " ".repeat(39) + "I"
}
