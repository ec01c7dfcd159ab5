fn logged(line: Str, first_surface: Surface = :tee, button: Closing = :open) -> Hole {
  var hole = Hole()
  log_line(edit hole, line, first_surface, button)
  hole
}

test "a whole hole is read from one line" {
  hole = logged(" 380T, 140r+1  12g in")
  expect hole.shots == [
    Shot { surface: :tee, distance: 380 },
    Shot { surface: :rough, distance: 140, penalties: 1 },
    Shot { surface: :green, distance: 12 },
  ]
  expect hole.score() == 4
}

test "shots without letters take the chosen surface, and then the likely ones" {
  expect logged("480 260 90 20 3").shots.map(shot => shot.surface.name).join(" ")
    == "tee fairway fairway green green"
  expect logged("30", first_surface: :sand).shots == [Shot { surface: :sand, distance: 30 }]
}

test "a putt is likely after a putt, or after a shot from 150 yards or less with no penalty" {
  lines = ["150f", "151f", "150f+1", "200g", "2g+1"]
  expect lines.map(line => likely_surface(logged(line)).name).join(" ")
    == "green fairway fairway green green"
}

test "a button ends the hole after the shots that she has typed" {
  expect logged("380t 9g", button: :holed) == logged("380t 9g in")
  expect logged("380t 9g", button: :abandoned) == logged("380t 9g x")
  expect logged(" ", button: :abandoned) == logged("x")
  expect logged(each("", "380 x", "380 in"), button: :holed) fails Mistake.out_of_order
  expect logged(each("380 x", "380 in"), button: :abandoned) fails Mistake.out_of_order
}

test "a given putt, by word or by button, logs just what 2g in does" (
  first: Shot,
  rest: List<Shot>,
) {
  line = ([first] + rest).map(written).join(" ")
  expect logged("{line} {each("given", "GIVEN")}") == logged("{line} 2g in")
  expect logged(line, button: :given) == logged("{line} 2g in")
}

test "a given putt needs a shot before it, and nothing can follow it" {
  lines = [
    "given", "140t given 2g", "140t given in", "140t given given", "140t given x",
    "140t 15g in given", "140t x given",
  ]
  for line in lines { expect logged(line) fails Mistake.out_of_order }
  for line in ["", ",", "140t 15g in", "140t x", "140t given"] {
    expect logged(line, button: :given) fails Mistake.out_of_order
  }

  expect logged(
    "140t given",
    button: each(Closing.holed, Closing.abandoned),
  ) fails Mistake.out_of_order
}

expect logged("380 x").ending == :abandoned
expect logged("  ") fails Mistake.empty
expect logged("0") fails Mistake.bad_distance
expect logged("1000f") fails Mistake.bad_distance
expect logged(each("2,5", "380,140", "380t+1,140f", "14q 1,000")) fails Mistake.comma_in_number
expect logged("in") fails Mistake.out_of_order
expect logged("150 x in") fails Mistake.out_of_order
expect logged("150 in 3g") fails Mistake.out_of_order

test "anything else is refused by name" {
  word = each("g", "12q", "-5", "1.5", "12ft", "90+", "90+5", "+1", "é", "99999999999999999999")
  expect logged("380 {word}") fails Mistake.bad_word(_)
}

test "any shots read back from their shorthand" (first: Shot, rest: List<Shot>) {
  shots = [first] + rest
  expect logged(shots.map(written).join(" ")).shots == shots
}

fn written(shot: Shot) -> Text { "{shot.distance}{letter(shot.surface)}+{shot.penalties}" }

test "a number with any mark inside it is refused, and never logged as two shots" (
  before: List<Shot>,
  shot: Shot,
  fraction: Distance,
) {
  for code in 33..127 {
    mark = Char(u8(code))
    if mark is '0'..='9' | '+' { continue }
    word = "{shot.distance}{mark}{fraction}{letter(shot.surface)}"
    expect logged((before.map(written) + [word]).join(" ")) fails _
  }
}

test "a comma separates any shots, unless it's between digits" (first: Shot, second: Shot) {
  expect logged(",{written(first)}{each(", ", " ,", ",,")}{written(second)},in,").shots
    == [first, second]
  expect logged("{first.distance}{letter(first.surface)},{written(second)}").shots
    == [Shot { ..first, penalties: 0 }, second]
}
