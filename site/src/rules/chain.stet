// How situations lead to one another, and how many strokes each takes to finish.
//
// The strokes from a situation are the average, over her shots from there, of what the shot cost
// plus the strokes from where it ended. That's one equation for each situation, and they're solved
// together, since a bunker shot can lead back to the bunker.
import ./hole { Hole }
import ./linear { Equation }
import ./round { CardHole, Round }
import ./shot { Surface }
import ./situation { Situation, all_situations, situation_count, situation_of }
import ./step { Outcome, Step, steps_of }

// A guess counts as this many shots in each situation. It keeps one lucky shot from being taken as
// usual, and gives an answer for a situation that she has never got out of.
pub const guess_weight = 2.0

// The scale is fitted to her finished holes, and one freak hole can make it huge. So this is as far
// as it goes in a situation that none of them has a shot from.
const most_unfitted_scale = 2.0

// These are rough figures, band by band, for someone who scores in the low nineties.
const fairway_guesses: List<F64> = [2.6, 2.85, 3.2, 3.55, 3.95, 4.35, 4.75, 5.1, 5.5, 6.1]
const green_guesses: List<F64> = [1.1, 1.5, 1.8, 2.0, 2.2, 2.5]

pub fn starting_guess(situation: Situation) -> F64 {
  if situation.surface == :green { return green_guesses[situation.band] }
  fairway_guesses[situation.band] + extra_strokes(situation.surface)
}

table extra_strokes(surface: Surface) -> F64 {
  :rough => 0.15
  :sand  => 0.4
  :trees => 0.6
  else   => 0.0
}

pub type Chain {
  pub readonly counts: Map<Step, Int>,  // How many times she has made each step.
  guess_scale: F64,                     // It multiplies each guess's strokes after the first.
  fitted: Set<Situation>,               // Those that a finished hole has a shot from.
}

pub fn learn(rounds: [Round]) -> Chain {
  // Each step counts as often as she made it, and nothing else does.
  claim every step: Step {
    times_in(result.counts, step) == sum_holes(rounds, hole => times_made(step, hole))
  }

  // The page learns that a ball went in once for each hole that she finished, and for no other.
  claim times_holed(result.counts) == sum_finished(rounds, _ => 1)

  // Every penalty on a hole that she finished or picked up counts once.
  claim penalties_in(result.counts) == sum_holes(rounds, settled_penalties)

  // The scale goes by nothing but what's tallied from the finished holes.
  claim identical(result.guess_scale, tally(rounds).finished.guess_scale())
  claim identical(result.fitted, tally(rounds).finished.situations())

  Tally { counts, finished } = tally(rounds)
  Chain { counts, guess_scale: finished.guess_scale(), fitted: finished.situations() }
}

type Tally { counts: Map<Step, Int>, finished: Finished }

// The holes that have a score.
type Finished { counts: Map<Step, Int> = Map(), starts: List<Situation> = [], strokes: Int = 0 }

fn tally(rounds: [Round]) -> Tally {
  claim every step: Step {
    times_in(result.counts, step) == sum_holes(rounds, hole => times_made(step, hole))
  }

  claim times_holed(result.counts) == sum_finished(rounds, _ => 1)
  claim penalties_in(result.counts) == sum_holes(rounds, settled_penalties)

  // No step, start or stroke of an unfinished hole gets in among those of the finished ones.
  claim every step: Step {
    times_in(result.finished.counts, step) == sum_finished(rounds, hole => times_made(step, hole))
  }

  claim every start: Situation {
    result.finished.starts.count_of(start)
      == sum_finished(rounds, hole => Int(starts_at(start, hole)))
  }

  claim result.finished.strokes == sum_finished(rounds, strokes_on)

  var counts = Map<Step, Int>(), finished = Finished {}
  for done, round in rounds {
    invariant is_tally_of(finished, rounds[..done], [])

    for position, hole in round.holes {
      invariant is_tally_of(finished, rounds[..done], round.holes[..position])

      steps = steps_of(hole.play)
      add_steps(edit counts, steps)
      if hole.play.score() is some(score) { finished.add(steps, score) }
    }
  }

  Tally { counts, finished }
}

fn add_steps(edit counts: Map<Step, Int>, steps: [Step]) {
  claim every step: Step {
    times_in(counts, step) == times_in(old counts, step) + steps.count_of(step)
  }

  claim times_holed(counts) == times_holed(old counts) + steps.count(step => step.to == :holed)
  claim penalties_in(counts) == penalties_in(old counts) + steps.sum(step => step.penalties)

  for step in steps { counts.get_or_insert(step, 0) += 1 }
}

fn Finished.add(edit self, steps: [Step], score: Int) {
  claim every step: Step {
    times_in(@counts, step) == times_in(old @counts, step) + steps.count_of(step)
  }

  claim @starts == old @starts + [steps[0].from] and @strokes == old @strokes + score

  add_steps(edit @counts, steps)
  @starts.push(steps[0].from)
  @strokes += score
}

spec fn sum_holes(rounds: [Round], amount: fn(Hole) -> Int) -> Int {
  rounds.sum(round => round.holes.sum(hole => amount(hole.play)))
}

spec fn sum_finished(rounds: [Round], amount: fn(Hole) -> Int) -> Int {
  rounds.sum(round => sum_finished_on(round.holes, amount))
}

spec fn sum_finished_on(holes: [CardHole], amount: fn(Hole) -> Int) -> Int {
  holes.sum(hole => if hole.play.ending == :holed { amount(hole.play) } else { 0 })
}

// What `finished` holds after these rounds, and then these holes of the next.
spec fn is_tally_of(finished: Finished, rounds: [Round], holes: [CardHole]) -> Bool {
  finished.strokes == sum_finished(rounds, strokes_on) + sum_finished_on(holes, strokes_on)
    and every step: Step {
      times_in(finished.counts, step)
        == sum_finished(rounds, hole => times_made(step, hole))
          + sum_finished_on(holes, hole => times_made(step, hole))
    }
    and every start: Situation {
      finished.starts.count_of(start)
        == sum_finished(rounds, hole => Int(starts_at(start, hole)))
          + sum_finished_on(holes, hole => Int(starts_at(start, hole)))
    }
}

spec fn times_made(step: Step, hole: Hole) -> Int { steps_of(hole).count_of(step) }

spec fn strokes_on(hole: Hole) -> Int { hole.shots.size + hole.shots.sum(shot => shot.penalties) }

spec fn starts_at(start: Situation, hole: Hole) -> Bool {
  hole.shots.size > 0 and situation_of(hole.shots[0]) == start
}

spec fn times_in(counts: Map<Step, Int>, step: Step) -> Int { counts.get(step) else 0 }

spec fn times_holed(counts: Map<Step, Int>) -> Int {
  counts.entry_list().sum(entry => if entry.key.to == :holed { entry.value } else { 0 })
}

spec fn penalties_in(counts: Map<Step, Int>) -> Int {
  counts.entry_list().sum(entry => entry.value * entry.key.penalties)
}

// All of a hole's penalties, except that one on the last shot of an open hole has to wait.
spec fn settled_penalties(hole: Hole) -> Int {
  waiting = if hole.ending == :open { hole.shots.last()?.penalties else 0 } else { 0 }
  hole.shots.sum(shot => shot.penalties) - waiting
}

// The guesses would pull her figures toward someone else's game, so they're scaled until these
// holes, taken alone, are forecast to need just the strokes that she took. That forecast rises in a
// straight line with the scale, so two points give the answer. At 0 every guess is one stroke, and
// she can't have done better than that, so the answer is never negative.
fn Finished.guess_scale(self) -> F64 {
  if @starts.is_empty() { return 1.0 }

  (least, unscaled) = (@strokes_needed(0.0), @strokes_needed(1.0))
  (F64(@strokes) - least) / (unscaled - least)
}

fn Finished.strokes_needed(self, guess_scale: F64) -> F64 {
  forecast = Chain { counts: @counts, guess_scale, fitted: @situations() }.forecast()
  @starts.sum(start => forecast.from(start))
}

fn Finished.situations(self) -> Set<Situation> { Set.of(@counts.map((step, _) => step.from)) }

pub fn Chain.shots_from(self, situation: Situation) -> Int {
  var shots = 0
  for step, count in @counts {
    if step.from == situation { shots += count }
  }

  shots
}

// The situations that a shot has started or ended in.
pub fn Chain.visited(self) -> List<Situation> {
  all_situations.filter(it => @counts.any((step, _) => step.from == it or step.to == :at(it)))
}

pub data Lead { to: Outcome, shots: Int, penalties: Int }

// Where her shots from a situation have ended, most often first.
pub fn Chain.leads_from(self, situation: Situation) -> List<Lead> {
  var leads = Map<Outcome, Lead>()
  for step, count in @counts {
    if step.from != situation { continue }
    edit lead = leads.get_or_insert(step.to, Lead { to: step.to, shots: 0, penalties: 0 })
    lead.shots += count
    lead.penalties += count * step.penalties
  }

  leads.values().sorted_by(lead => -lead.shots)
}

// The strokes that it takes to finish from each situation.
pub type Forecast { strokes: List<F64> }

pub fn Forecast.from(self, situation: Situation) -> F64 { @strokes[situation.index()] }

pub fn Forecast.after(self, outcome: Outcome) -> F64 {
  match outcome {
    :holed => 0.0
    :at(situation) => @from(situation)
  }
}

pub fn Chain.forecast(self) -> Forecast { @forecast_if(_ => 1.0) }

// The forecast if each step happened `weight` times as often as it has.
pub fn Chain.forecast_if(self, weight: fn(Step) -> F64) -> Forecast {
  var equations = all_situations.map(situation => @guess_equation(situation))
  for step, count in @counts {
    shots = F64(count) * weight(step)
    edit equation = equations[step.from.index()]
    equation.coefficients[step.from.index()] += shots
    equation.total += shots * F64(step.strokes())
    if step.to is :at(next) { equation.coefficients[next.index()] -= shots }
  }

  Forecast { strokes: linear.solve(equations) }
}

fn Chain.guess_equation(self, situation: Situation) -> Equation {
  scale = if @fitted.has(situation) { @guess_scale } else { min(@guess_scale, most_unfitted_scale) }
  guess = 1.0 + scale * (starting_guess(situation) - 1.0)
  var coefficients = List.filled(situation_count, 0.0)
  coefficients[situation.index()] = guess_weight
  Equation { coefficients, total: guess_weight * guess }
}
