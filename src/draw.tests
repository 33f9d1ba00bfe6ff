import ./umbrella { Plan }

test "a picture shows stems, canopies, tips and folded umbrellas" {
  var square = square.new()
  _ = square.add(Plan { parent: 1, side: :left, pose: :down, model: :medium }, "ann")
  _ = square.add(Plan { parent: 1, side: :right, pose: :out, model: :small }, "bo")
  _ = square.rain(List.filled(12, 35) + List.filled(8, 45), 0)
  for _ in 0..60 { _ = square.rain([], 0) }
  _ = square.add(Plan { parent: 3, side: :right, pose: :up, model: :small }, "bo")
  _ = square.rain([-1, 0, 2, 2, 78, 79], 0)

  lines = picture(square, [], 0).lines().map(line => copy line)
  expect lines.size == 22 and lines[0] == "' :{" ".repeat(75)}'"
  expect lines[21] == "===H{"=======H".repeat(9)}==="
  expect lines[7..16].map(line => line[22..]).join("\n")
    == [
      `                           /#3#\`,
      `                          o>>>>>+!`,
      `                            /`,
      `         /#######1#######\ /`,
      `        +^^^^^^^^^^^^^^^^^+`,
      `       /         |`,
      ` /###2###\       |`,
      `o<<<<<<<<<o      |`,
      `                 |`,
    ].join("\n")
}

test "a picture shows who is dry and who is wet" {
  var wet = Pedestrian("a poet", 3, 11)
  wet.walk([Point { x: 4, y: 1 }], [], 0)
  lines =
    picture(square.new(), [wet, Pedestrian("a bride", 11, 3)], 0).lines().map(line => copy line)
  expect lines[19].starts_with("    x      @ ") and lines[20].starts_with("    A      I ")
}
