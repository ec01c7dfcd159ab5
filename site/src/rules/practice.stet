// Estimates the strokes that practice would save.
//
// A modest gain means the same in every part of the game: a share of her misses turn into shots
// like her own good ones from the same situation. The chain is then solved again, so a saving
// includes the chips and putts that would no longer be needed.
import ./area { Area, area_of, is_miss }
import ./chain { Chain, Forecast }
import ./gains { Yardstick }
import ./precise { Precise, count_tenths, precise, units_in_one }
import ./round { Round }
import ./situation { Situation, all_situations, situation_count }
import ./step { Step, steps_of }

// The share of misses that practice mends.
pub type Percent = Int where 0 <= it <= 100

// Some shots from one situation, with the strokes that they and all that followed them usually
// take.
type Group { shots: Int = 0, strokes: F64 = 0.0 }

fn Group.average(self) -> F64 { @strokes / F64(@shots) }

type Split { good: Group = Group {}, missed: Group = Group {} }

// It's zero where she has no good shot to copy, or where her misses have done no worse.
fn Split.cost_of_misses(self) -> F64 {
  if @good.shots == 0 or @missed.shots == 0 { return 0.0 }
  max(0.0, @missed.average() - @good.average()) * F64(@missed.shots)
}

// All that has been learned from some rounds.
pub type Game {
  pub readonly chain: Chain,
  pub readonly forecast: Forecast,
  pub readonly yardstick: Yardstick,
  starts: List<Situation>,  // Where each hole that she played began.
  splits: List<Split>,      // One for each situation.
  average: Precise?,
}

pub fn Game.new(rounds: [Round]) -> Game {
  // It's learned from these rounds as they are, so what's proved of `learn` is true of the page.
  claim identical(result.chain, chain.learn(rounds))

  // If she has finished every hole that has a shot, her usual round is what she really averages.
  claim if is_all_finished(rounds) and holes_in(rounds) > 0 {
    result.usual_round().units == units_in_one * 18 * strokes_in(rounds) / holes_in(rounds)
  }

  // What's learned then agrees with it. Over those holes, what she usually takes adds up to what
  // she took, to within a hundredth for each.
  claim if is_all_finished(rounds) and holes_in(rounds) > 0 {
    (usually_taken(result.yardstick, rounds) - 100 * strokes_in(rounds)).abs() <= holes_in(rounds)
  }

  learned = chain.learn(rounds)
  forecast = learned.forecast()
  yardstick = Yardstick(forecast)
  average = true_average(rounds)
  if average is not none and not fits_scores(yardstick, rounds) {
    panic("what was learned doesn't fit her scores")
  }

  starts =
    rounds.flat_map(round => round.holes.filter_map(hole => steps_of(hole.play).first()?.from))
  splits = split_shots(learned, forecast)
  Game { chain: learned, forecast, yardstick, starts, splits, average }
}

// The guesses' scale should make this so, but that's worked out in floats, where no proof follows
// it. Rounding to hundredths uses up only half of the room that this allows.
fn fits_scores(yardstick: Yardstick, rounds: [Round]) -> Bool {
  claim result
    == ((usually_taken(yardstick, rounds) - 100 * strokes_in(rounds)).abs() <= holes_in(rounds))

  var expected = 0, strokes = 0, holes = 0
  for round in rounds {
    for hole in round.holes {
      expected += yardstick.expected(hole.play)?.units else 0
      strokes += hole.play.strokes()
      if not hole.play.shots.is_empty() { holes += 1 }
    }
  }

  (expected - 100 * strokes).abs() <= holes
}

// Her strokes for 18 holes, which nobody knows if a hole with a shot is unfinished.
fn true_average(rounds: [Round]) -> Precise? {
  claim (result is not none) == (is_all_finished(rounds) and holes_in(rounds) > 0)
  claim if result is some(average) {
    average.units == units_in_one * 18 * strokes_in(rounds) / holes_in(rounds)
  }

  var strokes = 0, holes = 0
  for round in rounds {
    for hole in round.holes {
      if hole.play.shots.is_empty() { continue }
      strokes += try hole.play.score()
      holes += 1
    }
  }

  if holes == 0 { none } else { Precise.units(units_in_one * 18 * strokes / holes) }
}

spec fn is_all_finished(rounds: [Round]) -> Bool {
  every round in rounds {
    every hole in round.holes { hole.play.shots.is_empty() or hole.play.ending == :holed }
  }
}

spec fn holes_in(rounds: [Round]) -> Int {
  rounds.sum(round => round.holes.count(hole => not hole.play.shots.is_empty()))
}

spec fn strokes_in(rounds: [Round]) -> Int {
  rounds.sum(round => round.holes.sum(hole => hole.play.strokes()))
}

// In hundredths of a stroke.
spec fn usually_taken(yardstick: Yardstick, rounds: [Round]) -> Int {
  rounds.sum(round => round.holes.sum(hole => yardstick.expected(hole.play)?.units else 0))
}

fn split_shots(learned: Chain, forecast: Forecast) -> List<Split> {
  var splits = List.filled(situation_count, Split {})
  for step, count in learned.counts {
    edit split = splits[step.from.index()]
    edit group = if is_miss(step) { split.missed } else { split.good }
    group.shots += count
    group.strokes += F64(count) * (F64(step.strokes()) + forecast.after(step.to))
  }

  splits
}

pub fn Game.holes_played(self) -> Int { @starts.size }

fn Game.per_round(self, amount: F64) -> F64 {
  if @starts.is_empty() { 0.0 } else { amount * 18.0 / F64(@starts.size) }
}

fn Game.round_under(self, forecast: Forecast) -> F64 {
  @per_round(@starts.sum(start => forecast.from(start)))
}

// Her expected score for 18 holes like those that she has played. Where her average is known, the
// forecast comes to the same, but only the average is exact.
pub fn Game.usual_round(self) -> Precise { @average else precise(@round_under(@forecast)) }

// The strokes saved in 18 holes by improving all of these parts at once. A gain in one situation
// can change which misses are worth mending in another, so it repeats until nothing more is saved.
pub fn Game.saving(self, areas: [Area], mended: Percent) -> Precise {
  var best = copy @forecast
  loop {
    splits = split_shots(@chain, best)
    next = @chain.forecast_if(step => {
      if areas.has(area_of(step.from)) {
        weight_after_practice(step, splits[step.from.index()], mended)
      } else {
        1.0
      }
    })

    if @round_under(next) > @round_under(best) - negligible { break }
    best = next
  }

  precise(@round_under(@forecast) - @round_under(best))
}

const negligible = 1e-9

// The good shots take on exactly the weight that the misses give up.
fn weight_after_practice(step: Step, split: Split, mended: Percent) -> F64 {
  if split.cost_of_misses() == 0.0 { return 1.0 }

  share = F64(mended) / 100.0
  if is_miss(step) {
    1.0 - share
  } else {
    1.0 + share * F64(split.missed.shots) / F64(split.good.shots)
  }
}

pub data Opportunity {
  key area: Area,
  saving: Precise,
  shots: Int,
  misses: Int,
  misses_per_round: Precise,
  focus: Situation?,  // The situation whose misses cost the most in all.
}

// Every part of the game, with the one that would save the most first.
pub fn Game.opportunities(self, mended: Percent) -> List<Opportunity> {
  claim result.size == Area.all.size
  claim every later in 1..result.size {
    result[later - 1].saving.units >= result[later].saving.units
  }

  Area.all.map(area => @opportunity(area, mended)).sorted_by(it => -it.saving.units)
}

fn Game.opportunity(self, area: Area, mended: Percent) -> Opportunity {
  situations = all_situations.filter(situation => area_of(situation) == area)
  misses = situations.sum(it => @splits[it.index()].missed.shots)
  costly = situations.filter(it => @splits[it.index()].cost_of_misses() > 0.0)

  Opportunity {
    area,
    saving: @saving([area], mended),
    shots: misses + situations.sum(it => @splits[it.index()].good.shots),
    misses,
    misses_per_round: precise(@per_round(F64(misses))),
    focus: costly.max_by(it => @splits[it.index()].cost_of_misses()),
  }
}

// A saving that's shown as 0.0 is no reason to practice.
pub fn is_worth_advising(saving: Precise) -> Bool { count_tenths(saving) > 0 }

// None if no practice is known to save anything.
pub fn Game.best_practice(self, mended: Percent) -> Area? {
  // It's the part that saves the most, unless even that would be shown as 0.0.
  claim if @opportunities(mended) returns ranked {
    result == if count_tenths(ranked[0].saving) >= 1 { some(ranked[0].area) } else { none }
  }

  best = try @opportunities(mended).first()
  if is_worth_advising(best.saving) { best.area } else { none }
}

pub const holes_for_confidence = 54

pub type Confidence = too_early | mixed | consistent

// Deals the rounds into two piles in turn, and asks whether each pile alone gives the same advice.
pub fn confidence(rounds: [Round], advice: Area, mended: Percent) -> Confidence {
  played = rounds.filter(round => step.count_played(round) > 0)
  if played.sum(step.count_played) < holes_for_confidence { return :too_early }

  var piles = [List<Round>(), List<Round>()]
  for position, round in played { piles[position % 2].push(round) }
  if piles.all(pile => Game(pile).best_practice(mended) == advice) { :consistent } else { :mixed }
}
