// The strokes that each shot gained or lost, against what she usually needs.
import ./area { Area, area_of }
import ./chain { Forecast }
import ./hole { Hole }
import ./round { CardHole, Round }
import ./situation { Situation, all_situations, situation_count, situation_of }
import ./step { Outcome, Step, is_picked_up_after_penalty, steps_in, steps_of }

pub type Strokes = Decimal(2)

pub fn rounded(strokes: F64) -> Strokes {
  Strokes.from_float(strokes, :half_even) else panic("a number of strokes isn't finite")
}

// A forecast that's rounded to the hundredths that the page shows. Gains are worked out from these
// and never rounded again, so the figures on the screen add up exactly.
pub type Yardstick { strokes: List<Strokes> }
  claim @strokes.size == situation_count
  // No situation needs under one stroke.
  claim every needed in @strokes { needed.units >= 100 }

// The forecast is worked out in floats, where no proof follows it, so it's checked here.
pub fn Yardstick.new(forecast: Forecast) -> Yardstick {
  strokes = List.filled_by(situation_count, index => rounded(forecast.from(all_situations[index])))
  if strokes.any(needed => needed < 1.00) { panic("a situation needs under one stroke") }
  Yardstick { strokes }
}

pub fn Yardstick.from(self, situation: Situation) -> Strokes {
  claim result.units >= 100

  @strokes[situation.index()]
}

pub fn Yardstick.after(self, outcome: Outcome) -> Strokes {
  match outcome {
    :holed => 0.00
    :at(situation) => @from(situation)
  }
}

// It's positive if the shot left her better off than usual.
pub fn Yardstick.gain(self, step: Step) -> Strokes {
  claim result.units == gained_by(self, step)

  @from(step.from) - @after(step.to) - Strokes.units(100 * step.strokes())
}

// A hole's expected score is what she usually needs from where its first shot started.
pub fn Yardstick.expected(self, hole: Hole) -> Strokes? {
  claim (result is none) == hole.shots.is_empty()
  claim if result is some(expected) { expected == @from(situation_of(hole.shots[0])) }

  @from(situation_of(try hole.shots.first()))
}

// One gain for each shot whose outcome is known, in the order that they were played.
pub fn Yardstick.gains(self, hole: Hole) -> List<Strokes> {
  claim if hole.score() is some(score) and @expected(hole) is some(expected) {
    result.size == hole.shots.size
      and result.sum(gain => gain.units) == expected.units - 100 * score
  }

  claim result.sum(gain => gain.units) == gained_on(self, hole)

  // The last shot of an unfinished hole has no gain, so it isn't credited with going in.
  claim if hole.ending != :holed and not is_picked_up_after_penalty(hole) {
    result.size == max(hole.shots.size - 1, 0)
  }

  // But if she picked up after its penalty, it loses just its stroke and its penalties.
  claim if is_picked_up_after_penalty(hole) {
    last = hole.shots.size - 1
    result.size == hole.shots.size and result[last].units == -100 * (1 + hole.shots[last].penalties)
  }

  claim every position, gain in result { gain.units == gained_by(self, steps_of(hole)[position]) }

  steps = steps_of(hole)
  var gains = List<Strokes>()
  for position, step in steps {
    // Each shot starts where the last one ended, so all the situations in between cancel out.
    invariant gains.size == position
    invariant if position > 0 {
      gains.sum(gain => gain.units)
        == @from(steps[0].from).units
          - @after(steps[position - 1].to).units
          - 100 * (position + hole.shots[..position].sum(shot => shot.penalties))
    }

    gains.push(@gain(step))
  }

  gains
}

pub type Ledger {
  pub readonly expected: Strokes,
  pub readonly score: Int,
  pub readonly gained: Strokes,
}
  claim @gained.units == @expected.units - 100 * @score

// Only a finished hole has a ledger.
pub fn Yardstick.ledger(self, hole: Hole) -> Ledger? {
  claim (result is none) == (hole.ending != :holed)
  claim if result is some(ledger) {
    hole.score() == ledger.score and @expected(hole) == ledger.expected
  }

  score = try hole.score()
  gained = Strokes.units(@gains(hole).sum(gain => gain.units))
  Ledger { expected: try @expected(hole), score, gained }
}

pub fn Yardstick.gains_in(self, round: Round, area: Area) -> List<Strokes> {
  claim result.sum(gain => gain.units) == gained_in(self, steps_in(round), area)

  steps_in(round).filter(step => area_of(step.from) == area).map(step => @gain(step))
}

pub data AreaGain { key area: Area, shots: Int, gained: Strokes }

// Where a round's strokes went.
pub fn Yardstick.by_area(self, round: Round) -> List<AreaGain> {
  // The parts of the game share out exactly what the holes gained.
  claim result.sum(part => part.gained.units) == round.holes.sum(hole => gained_on(self, hole.play))

  parts = Area.all.map(area => {
    gains = @gains_in(round, area)
    AreaGain { area, shots: gains.size, gained: total(gains) }
  })

  prove every position, area in Area.all {
    parts[position].gained.units == gained_in(self, steps_in(round), area)
  }

  proof areas_share(self, steps_in(round))
  prove parts.sum(part => part.gained.units) == steps_in(round).sum(step => gained_by(self, step))
  proof holes_share(self, round.holes)
  parts
}

pub fn total(gains: [Strokes]) -> Strokes {
  claim result.units == gains.sum(gain => gain.units)

  Strokes.units(gains.sum(gain => gain.units))
}

// In hundredths of a stroke.
spec fn gained_by(yardstick: Yardstick, step: Step) -> Int {
  left = if step.to is :at(next) { yardstick.from(next).units } else { 0 }
  yardstick.from(step.from).units - left - 100 * (1 + step.penalties)
}

spec fn gained_on(yardstick: Yardstick, hole: Hole) -> Int {
  steps_of(hole).sum(step => gained_by(yardstick, step))
}

spec fn gained_in(yardstick: Yardstick, steps: [Step], area: Area) -> Int {
  steps.sum(step => if area_of(step.from) == area { gained_by(yardstick, step) } else { 0 })
}

proof fn areas_share(yardstick: Yardstick, steps: [Step]) {
  claim Area.all.sum(area => gained_in(yardstick, steps, area))
    == steps.sum(step => gained_by(yardstick, step))

  if steps.size > 0 { areas_share(yardstick, steps[..steps.size - 1]) }
}

proof fn holes_share(yardstick: Yardstick, holes: [CardHole]) {
  require every hole in holes { steps_of(hole.play) returns _ }

  claim holes.flat_map(hole => steps_of(hole.play)).sum(step => gained_by(yardstick, step))
    == holes.sum(hole => gained_on(yardstick, hole.play))

  if holes.size > 0 { holes_share(yardstick, holes[..holes.size - 1]) }
}
