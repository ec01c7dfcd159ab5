import ./area { Area }
import ./confidence { confidence_in }
import ./game { Game }
import ./helpers { round_of }
import ./practice
import ./spell { Verdict }
import ./trend { trends }

test "the analysis finds the habits that the sample's golfer was given" {
  rounds = sample_season()
  game = Game(rounds)
  expect practice.best_practice(game, 20) == Area.approach
  expect confidence_in(rounds, :approach, 20) == :consistent

  found = trends(rounds)
  expect found[Int(Area.short_game)].verdict == :improving
  expect found[Int(Area.putting)].verdict == :steady

  // Her drives have drifted, but by only two standard errors, which could be luck.
  driving = found[Int(Area.driving)]
  expect (driving.shift.change(), driving.verdict) == (-1.42, Verdict.steady)
}

test "the sample shows an abandoned hole" {
  expect sample_season().any(round => round.count_abandoned() > 0)
}

// Twelve rounds by the sample's golfer, whose chips and drives change by `progress` halfway
// through.
fn verdicts_for(golfer: Int, progress: F64) -> List<Verdict> {
  var rng = random.new(golfer), rounds = List<Round>()
  for number in 0..12 {
    reached = if number < 6 { 0.0 } else { progress }
    holes = courses[0].yards.map(yards => CardHole { play: play_hole(edit rng, yards, reached) })
    rounds.push(Round { ..round_of([]), holes })
  }

  trends(rounds).map(trend => trend.verdict)
}

test "only about one in twenty golfers who never changed is told that anything has" {
  set_time_limit(120s)
  seasons = List.filled_by(400, golfer => verdicts_for(golfer, 0.0))

  // One in twenty would be 20, give or take 4 or 5.
  expect seasons.count(verdicts => verdicts.has(:improving) or verdicts.has(:slipping)) <= 30
}

test "at least nine in ten golfers whose chipping has really improved are told so" {
  seasons = List.filled_by(40, golfer => verdicts_for(golfer, 1.0))
  expect seasons.count(verdicts => verdicts[Int(Area.short_game)] == :improving) >= 36
}
