import time { Date }
import ./hole { Ending, Hole }
import ./plan { Plan }
import ./round { CardHole, Round }
import ./shorthand
import ./shot { Shot }
import ./situation { Situation, situation_of }

pub const green_hit = "140t 15g 2g in"
pub const green_missed = "140t 15r 15g 2g in"
pub const three_putted = "140t 15g 5g 2g in"

pub fn hole_of(line: Str) -> Hole {
  var hole = Hole()
  shorthand.log_line(edit hole, line, :tee) catch e { panic("the test's hole can't be read") }
  hole
}

// A round on a day in March whose first holes are these, in shorthand. Any others are left blank.
pub fn round_of(lines: [Str], day: Int = 1) -> Round {
  holes = List.filled_by(if lines.size <= 9 { 9 } else { 18 }, position => CardHole {
    play: if lines.get(position) is some(line) { hole_of(line) } else { Hole() },
  })

  date = Date.of(2026, 3, day) else panic("March has no such day")
  Round { id: "round-{day}", course: "Heath", date, holes }
}

pub fn june(day: Int) -> Date { Date.of(2026, 6, day) else panic("June has no such day") }

pub fn june_round(lines: [Str], day: Int) -> Round {
  Round { ..round_of(lines, day: day), date: june(day) }
}

// Short holes on a day in June. Those after the three-putts and missed greens are good.
pub fn putting_round(day: Int, three_putts: Int, missed_greens: Int = 0, holes: Int = 18) -> Round {
  poor = List.filled(three_putts, three_putted[..])
    + List.filled(missed_greens, "140t 30r 15g 2g in"[..])
  june_round(poor + List.filled(holes - poor.size, green_hit[..]), day)
}

// A round a day from June 1 to 8. She scores 66 three times, and then mends her putting and scores
// 58.
pub fn season() -> List<Round> {
  List.filled_by(
    8,
    index => putting_round(index + 1, if index < 3 { 9 } else { 1 }, missed_greens: 3),
  )
}

// A putting plan, between these days in June.
pub fn plan_from(start: Int, last_day: Int? = none) -> Plan {
  Plan {
    id: "plan-{start}",
    area: :putting,
    mended: 20,
    start: june(start),
    last_day: last_day.map(june),
  }
}

pub fn days_of(rounds: [Round]) -> List<Int> { rounds.map(round => round.date.day) }

pub fn place(word: Str) -> Situation { situation_of(hole_of(word).shots[0]) }

pub fn is_near(actual: F64, expected: F64) -> Bool { (actual - expected).abs() < 0.000001 }

// A generated hole. Its few spots make its shots share situations with other holes'.
pub data AnyHole { shots: [(Spot, Bool); 4], size: HoleSize, is_abandoned: Bool }
pub type HoleSize = Int where 1 <= it <= 4

pub table Spot | word: Str {
  tee          | "380t"
  fairway      | "140f"
  trees        | "180w"
  rough        | "15r"
  sand         | "15s"
  lag          | "30g"
  tap_in       | "2g"
}

pub fn AnyHole.line(self) -> Text {
  words =
    @shots[..@size].map(((spot, is_penalized)) => "{spot.word}+{if is_penalized { 1 } else { 0 }}")
  "{words.join(" ")} {if @is_abandoned { "x" } else { "in" }}"
}

pub fn AnyHole.logged(self) -> Hole { hole_of(@line()) }

// Any shots at all, and any ending. They're logged as she would log them, since a Hole that's
// generated under `stet test --js` may break its type's claim.
pub data WildHole { shots: List<Shot>, ending: Ending }

pub fn WildHole.logged(self) -> Hole {
  var hole = Hole()
  for shot in @shots { _ = hole.apply(:add(shot)) }
  if @ending != :open {
    _ = hole.apply(if @ending == :holed { :hole_out } else { :abandon })
  }

  hole
}

// Nine-hole rounds of these holes.
pub fn diary_of(holes: [Hole]) -> List<Round> {
  var rounds = List<Round>()
  for chunk in holes.chunks(9) {
    var round = Round { ..round_of([]), id: "round-{rounds.size + 1}" }
    for position, hole in chunk { round.holes[position].play = hole }
    rounds.push(round)
  }

  rounds
}
