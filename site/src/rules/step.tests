import ./helpers { hole_of, round_of }

fn described(line: Str) -> List<Text> {
  steps_of(hole_of(line)).map(step => match step.to {
    :holed => "{step.from.label()} > in ({step.strokes()})"
    :at(next) => "{step.from.label()} > {next.label()} ({step.strokes()})"
  })
}

test "each shot leads to where the next one starts" {
  expect described("140t+1 12g in")
    == ["Tee, 101–150 yd > Green, 11–20 ft (2)", "Green, 11–20 ft > in (1)"]
}

test "the last shot of an abandoned or open hole leads nowhere" {
  expect described(each("140t 12g x", "140t 12g", "140t 12g+1"))
    == ["Tee, 101–150 yd > Green, 11–20 ft (1)"]
  expect described(each("140t x", "x", "140t+1")).is_empty()
}

test "a penalty that she picked up after leads back to where its shot started" {
  expect described("140t+1 15s+2 x")
    == ["Tee, 101–150 yd > Sand, 1–20 yd (2)", "Sand, 1–20 yd > Sand, 1–20 yd (3)"]
}

expect count_played(round_of(["140t in", "140t 12g x", "140t x", "x"])) == 2
expect count_played(round_of(["140t+1 x", "140t+1"])) == 1
