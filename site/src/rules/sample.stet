// An invented season, which the page shows until she has rounds of her own. Its golfer putts well
// enough and has been working on her chipping, but she sprays her irons.
import random { Rng }
import time { Date }
import ./hole { Change, Hole }
import ./plan { Plan }
import ./round { CardHole, Round }
import ./shot { Shot, Surface, max_distance }

const seed = 6
const round_count = 14
const strokes_before_picking_up = 6

type Course { name: Text, yards: List<Int> }

const courses: List<Course> = [
  Course {
    name: "Gorse Hill",
    yards: [
      342, 128, 455, 310, 365, 146, 298, 470, 351, 322, 112, 448, 376, 288, 162, 335, 462, 358,
    ],
  },
  Course {
    name: "Saltmarsh Links",
    yards: [
      315, 452, 138, 348, 292, 371, 104, 466, 330, 362, 171, 305, 445, 339, 124, 384, 276, 478,
    ],
  },
]

pub const sample_plan = Plan {
  id: "sample-plan",
  area: :short_game,
  mended: 30,
  start: Date { year: 2026, month: 6, day: 15 },
}

pub fn sample_season() -> List<Round> {
  var rng = random.new(seed), rounds = List<Round>()
  for number in 0..round_count {
    course = courses[if number % 3 == 2 { 1 } else { 0 }]
    progress = F64(number) / F64(round_count - 1)
    holes = course.yards.map(yards => CardHole { play: play_hole(edit rng, yards, progress) })
    date = Date { year: 2026, month: 4, day: 11 }.plus_days(14 * number) else panic("it's in 2026")
    rounds.push(Round { id: "sample-{number + 1}", course: course.name, date, holes })
  }

  rounds
}

fn play_hole(edit rng: Rng, yards: Int, progress: F64) -> Hole {
  var hole = Hole(), ball = Shot { surface: :tee, distance: whole(F64(yards)) }
  loop {
    next = if ball.surface == :green {
      putt(edit rng, ball)
    } else {
      swing(edit rng, ball, progress)
    }

    if next?.surface == :trees and rng.chance(0.25) { ball.penalties = 1 }
    log(edit hole, :add(ball))
    ball = next else break
    if hole.strokes() >= strokes_before_picking_up and ball.surface != :green {
      log(edit hole, :abandon)
      return hole
    }
  }

  log(edit hole, :hole_out)
  hole
}

fn log(edit hole: Hole, change: Change) {
  if not hole.apply(change) { panic("the sample's hole has already ended") }
}

fn whole(distance: F64) -> shot.Distance { distance.round().to_int_clamped(1, max_distance) }

// Returns the next putt, or none if this one goes in.
fn putt(edit rng: Rng, ball: Shot) -> Shot? {
  feet = F64(ball.distance)
  if rng.chance(1.0 / (1.0 + (feet / 6.0).pow(2.4))) { return none }
  Shot { surface: :green, distance: whole(1.0 + (rng.normal() * feet * 0.1).abs()) }
}

fn swing(edit rng: Rng, ball: Shot, progress: F64) -> Shot? {
  yards = F64(ball.distance)
  aim = min(yards, reach(ball.surface))
  spread = difficulty(ball.surface) * scatter(ball, aim, progress)
  is_duffed = rng.chance(0.05 * difficulty(ball.surface))
  short = yards - if is_duffed { aim * 0.4 } else { aim + rng.normal() * spread * 0.8 }
  wide = (rng.normal() * spread).abs()
  left = (short * short + wide * wide).sqrt()

  if left < 0.3 { return none }
  if left < 13.0 { return Shot { surface: :green, distance: whole(left * 3.0) } }
  Shot { surface: landing(edit rng, left, wide), distance: whole(left) }
}

// Her typical error in yards. As the season's progress goes from 0 to 1, her chips tighten and her
// drives drift.
fn scatter(ball: Shot, aim: F64, progress: F64) -> F64 {
  if aim <= 50.0 { return (13.0 - 8.0 * progress) * (0.3 + aim / 80.0) }
  if ball.surface == :tee and ball.distance > 200 { return 16.0 + 13.0 * progress }
  aim * 0.13
}

fn landing(edit rng: Rng, left: F64, wide: F64) -> Surface {
  if wide > 36.0 { return :trees }
  if rng.chance(if left < 28.0 { 0.24 } else { 0.04 }) { return :sand }
  if wide > (if left < 40.0 { 9.0 } else { 19.0 }) { :rough } else { :fairway }
}

table reach(surface: Surface) -> F64 {
  :tee     => 200.0
  :fairway => 165.0
  :rough   => 145.0
  else     => 95.0
}

table difficulty(surface: Surface) -> F64 {
  :rough          => 1.2
  :sand or :trees => 1.6
  else            => 1.0
}
