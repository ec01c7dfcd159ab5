// Her game, as it's learned from some rounds and checked against her scores.
import ./chain { Chain, Forecast }
import ./gains { Yardstick }
import ./precise { Precise, precise, units_in_one }
import ./round { Round }
import ./situation { Situation }
import ./step { steps_of }

pub type Game {
  pub readonly chain: Chain,
  pub readonly forecast: Forecast,
  pub readonly yardstick: Yardstick,
  starts: List<Situation>,  // Where each hole that she played began.
  average: Precise?,
}

pub fn Game.new(rounds: [Round]) -> Game {
  // It's learned from these rounds as they are, so what's proved of `learn` is true of the page.
  claim identical(result.chain, chain.learn(rounds))

  // If she has finished every hole that has a shot, her usual round is what she really averages.
  claim if is_all_finished(rounds) and holes_in(rounds) > 0 {
    result.usual_round().units == units_in_one * 18 * strokes_in(rounds) / holes_in(rounds)
  }

  // What's learned then agrees with it. Over those holes, what she usually takes adds up to what
  // she took, to within a hundredth for each.
  claim if is_all_finished(rounds) and holes_in(rounds) > 0 {
    (usually_taken(result.yardstick, rounds) - 100 * strokes_in(rounds)).abs() <= holes_in(rounds)
  }

  learned = chain.learn(rounds)
  forecast = learned.forecast()
  yardstick = Yardstick(forecast)
  average = true_average(rounds)
  if average is not none and not fits_scores(yardstick, rounds) {
    panic("what was learned doesn't fit her scores")
  }

  starts =
    rounds.flat_map(round => round.holes.filter_map(hole => steps_of(hole.play).first()?.from))
  Game { chain: learned, forecast, yardstick, starts, average }
}

pub fn Game.holes_played(self) -> Int { @starts.size }

// An amount over all the holes that she has played, scaled to 18.
pub fn Game.per_round(self, amount: F64) -> F64 {
  if @starts.is_empty() { 0.0 } else { amount * 18.0 / F64(@starts.size) }
}

// The strokes that this forecast needs for 18 holes like hers.
pub fn Game.round_under(self, forecast: Forecast) -> F64 {
  @per_round(@starts.sum(start => forecast.from(start)))
}

// Her expected score for 18 holes like those that she has played. Where her average is known, the
// forecast comes to the same, but only the average is exact.
pub fn Game.usual_round(self) -> Precise { @average else precise(@round_under(@forecast)) }

// The guesses' scale should make this so, but that's worked out in floats, where no proof follows
// it. Rounding to hundredths uses up only half of the room that this allows.
fn fits_scores(yardstick: Yardstick, rounds: [Round]) -> Bool {
  claim result
    == ((usually_taken(yardstick, rounds) - 100 * strokes_in(rounds)).abs() <= holes_in(rounds))

  var expected = 0, strokes = 0, holes = 0
  for round in rounds {
    for hole in round.holes {
      expected += yardstick.expected(hole.play)?.units else 0
      strokes += hole.play.strokes()
      if not hole.play.shots.is_empty() { holes += 1 }
    }
  }

  (expected - 100 * strokes).abs() <= holes
}

// Her strokes for 18 holes, which nobody knows if a hole with a shot is unfinished.
fn true_average(rounds: [Round]) -> Precise? {
  claim (result is not none) == (is_all_finished(rounds) and holes_in(rounds) > 0)
  claim if result is some(average) {
    average.units == units_in_one * 18 * strokes_in(rounds) / holes_in(rounds)
  }

  var strokes = 0, holes = 0
  for round in rounds {
    for hole in round.holes {
      if hole.play.shots.is_empty() { continue }
      strokes += try hole.play.score()
      holes += 1
    }
  }

  if holes == 0 { none } else { Precise.units(units_in_one * 18 * strokes / holes) }
}

spec fn is_all_finished(rounds: [Round]) -> Bool {
  every round in rounds {
    every hole in round.holes { hole.play.shots.is_empty() or hole.play.ending == :holed }
  }
}

spec fn holes_in(rounds: [Round]) -> Int {
  rounds.sum(round => round.holes.count(hole => not hole.play.shots.is_empty()))
}

spec fn strokes_in(rounds: [Round]) -> Int {
  rounds.sum(round => round.holes.sum(hole => hole.play.strokes()))
}

// In hundredths of a stroke.
spec fn usually_taken(yardstick: Yardstick, rounds: [Round]) -> Int {
  rounds.sum(round => round.holes.sum(hole => yardstick.expected(hole.play)?.units else 0))
}
