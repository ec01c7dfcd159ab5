const drive = Shot { surface: :tee, distance: 380, penalties: 1 }
const wedge = Shot { surface: :rough, distance: 90 }
const putt = Shot { surface: :green, distance: 6 }

fn after(changes: [Change]) -> Hole {
  var hole = Hole()
  for change in changes { expect hole.apply(change) }
  hole
}

test "the score is the shots and the penalties" {
  expect after([:add(drive), :add(wedge), :add(putt), :hole_out]).score() == 4
}

test "an open or abandoned hole has strokes, but no score" {
  for hole in [after([:add(drive)]), after([:add(drive), :abandon])] {
    expect hole.strokes() == 2
    expect hole.score() is none
  }
}

test "an abandoned hole has to be reopened before it can be finished" {
  var hole = after([:add(drive), :abandon])
  expect not hole.apply(:hole_out) and not hole.apply(:add(putt))
  expect hole.apply(:reopen) and hole.apply(:hole_out)
}

test "a given putt is one more stroke, holed from 2 feet, after a shot from any surface" (
  last: Shot,
) {
  hole = after([:add(drive), :add(last), :give_putt])
  expect hole.shots == [drive, last, Shot { surface: :green, distance: 2 }]
  expect hole.score() == 4 + last.penalties
}

test "a putt can't be given before the first shot, or once the hole has ended" {
  ending = each(Change.hole_out, Change.give_putt, Change.abandon)
  for before in [Hole(), after([:add(putt), ending])] {
    var hole = copy before
    expect not hole.apply(:give_putt) and hole == before
  }
}

test "a hole with no shots can't be holed, even in a saved file" {
  var hole = Hole()
  expect not hole.apply(:hole_out)
  expect json.try_decode<Hole>(`{"shots":[],"ending":"holed"}`) is none
}

test "removing the shot that went in reopens the hole, and removing another doesn't" {
  played: List<Change> = [:add(drive), :add(wedge), :add(putt), :hole_out]
  expect after(played + [:remove(2)]).ending == :open
  expect after(played + [:remove(1)]).score() == 3
}

test "a forgotten shot goes in its place, and a wrong one is corrected" {
  hole = after([:add(drive), :add(putt), :hole_out, :insert(1, putt), :correct(1, wedge)])
  expect hole.shots == [drive, wedge, putt]
  expect hole.score() == 4
}

test "any hole reads back as it was saved" (changes: List<Change>) {
  var hole = Hole()
  for change in changes { _ = hole.apply(change) }
  expect json.try_decode<Hole>(json.encode(hole)) == hole
}
