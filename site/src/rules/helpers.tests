import time { Date }
import ./hole { Hole }
import ./round { CardHole, Round }
import ./shorthand

pub fn hole_of(line: Str) -> Hole {
  var hole = Hole()
  shorthand.log_line(edit hole, line, :tee) catch e { panic("the test's hole can't be read") }
  hole
}

// A round on a day in March whose first holes are these, in shorthand. Any others are left blank.
pub fn round_of(lines: [Str], day: Int = 1) -> Round {
  holes = List.filled_by(if lines.size <= 9 { 9 } else { 18 }, position => CardHole {
    play: if lines.get(position) is some(line) { hole_of(line) } else { Hole() },
  })

  date = Date.of(2026, 3, day) else panic("March has no such day")
  Round { id: "round-{day}", course: "Heath", date, holes }
}
