// The strokes that each shot gained or lost, against what she usually needs.
import ./area { Area, area_of }
import ./chain { Forecast }
import ./hole { Hole }
import ./round { Round }
import ./situation { Situation, all_situations, situation_count, situation_of }
import ./step { Outcome, Step, steps_in, steps_of }

pub type Strokes = Decimal(2)

pub fn rounded(strokes: F64) -> Strokes {
  Strokes.from_float(strokes, :half_even) else panic("a number of strokes isn't finite")
}

// A forecast that's rounded to the hundredths that the page shows. Gains are worked out from these
// and never rounded again, so the figures on the screen add up exactly.
pub type Yardstick { strokes: List<Strokes> }
  claim @strokes.size == situation_count
  // No situation needs under one stroke.
  claim every needed in @strokes { needed.units >= 100 }

// The forecast is worked out in floats, where no proof follows it, so it's checked here.
pub fn Yardstick.new(forecast: Forecast) -> Yardstick {
  strokes = List.filled_by(situation_count, index => rounded(forecast.from(all_situations[index])))
  if strokes.any(needed => needed < 1.00) { panic("a situation needs under one stroke") }
  Yardstick { strokes }
}

pub fn Yardstick.from(self, situation: Situation) -> Strokes {
  claim result.units >= 100

  @strokes[situation.index()]
}

pub fn Yardstick.after(self, outcome: Outcome) -> Strokes {
  match outcome {
    :holed => 0.00
    :at(situation) => @from(situation)
  }
}

// It's positive if the shot left her better off than usual.
pub fn Yardstick.gain(self, step: Step) -> Strokes {
  @from(step.from) - @after(step.to) - Strokes.units(100 * step.strokes())
}

// A hole's expected score is what she usually needs from where its first shot started.
pub fn Yardstick.expected(self, hole: Hole) -> Strokes? {
  @from(situation_of(try hole.shots.first()))
}

// One gain for each shot whose outcome is known, in the order that they were played.
pub fn Yardstick.gains(self, hole: Hole) -> List<Strokes> {
  claim if hole.score() is some(score) and @expected(hole) is some(expected) {
    result.size == hole.shots.size
      and result.sum(gain => gain.units) == expected.units - 100 * score
  }

  steps = steps_of(hole)
  var gains = List<Strokes>()
  for position, step in steps {
    // Each shot starts where the last one ended, so all the situations in between cancel out.
    invariant gains.size == position
    invariant if position > 0 {
      gains.sum(gain => gain.units)
        == @from(steps[0].from).units
          - @after(steps[position - 1].to).units
          - 100 * (position + hole.shots[..position].sum(shot => shot.penalties))
    }

    gains.push(@gain(step))
  }

  gains
}

pub type Ledger {
  pub readonly expected: Strokes,
  pub readonly score: Int,
  pub readonly gained: Strokes,
}
  claim @gained.units == @expected.units - 100 * @score

// Only a finished hole has a ledger.
pub fn Yardstick.ledger(self, hole: Hole) -> Ledger? {
  claim (result is none) == (hole.ending != :holed)
  claim if result is some(ledger) {
    hole.score() == ledger.score and @expected(hole) == ledger.expected
  }

  score = try hole.score()
  gained = Strokes.units(@gains(hole).sum(gain => gain.units))
  Ledger { expected: try @expected(hole), score, gained }
}

pub fn Yardstick.gains_in(self, round: Round, area: Area) -> List<Strokes> {
  steps_in(round).filter(step => area_of(step.from) == area).map(step => @gain(step))
}

pub fn total(gains: [Strokes]) -> Strokes { Strokes.units(gains.sum(gain => gain.units)) }
