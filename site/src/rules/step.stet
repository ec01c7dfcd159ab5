// A step is a shot whose outcome is known. Everything that the page learns, it learns from steps.
import ./hole { Hole }
import ./round { Round }
import ./shot { Penalties }
import ./situation { Situation, situation_of }

pub type Outcome = holed | at(Situation)

pub data Step { from: Situation, to: Outcome, penalties: Penalties }

pub fn Step.strokes(self) -> Int { 1 + @penalties }

// Whether she picked up straight after a penalty, as she might after losing her ball.
pub fn is_picked_up_after_penalty(hole: Hole) -> Bool {
  claim result
    == (hole.ending == :abandoned
      and hole.shots.size > 0
      and hole.shots[hole.shots.size - 1].penalties > 0)

  hole.ending == :abandoned and hole.shots.last() is some(last) and last.penalties > 0
}

// A shot ends where the next one starts. So the last shot of a hole that wasn't finished has no
// outcome and makes no step, while the shots before it count as any others do. The exception is a
// penalty that she picked up after, which is learned as if she had to play that shot again.
pub fn steps_of(hole: Hole) -> List<Step> {
  claim result.size
    == if hole.ending == :holed or is_picked_up_after_penalty(hole) {
      hole.shots.size
    } else {
      max(hole.shots.size - 1, 0)
    }

  claim every position, step in result {
    step.from == situation_of(hole.shots[position])
      and step.penalties == hole.shots[position].penalties
      and step.to
        == if position + 1 < hole.shots.size {
          Outcome.at(situation_of(hole.shots[position + 1]))
        } else if hole.ending == :holed {
          Outcome.holed
        } else {
          Outcome.at(step.from)
        }
  }

  // A hole that she abandoned never teaches the page that a ball went in.
  claim if hole.ending != :holed {
    every step in result { step.to != :holed }
  }

  claim result.count(step => step.to == :holed) == Int(hole.ending == :holed)

  // However she ended the hole, none of its penalties is lost or counted twice.
  claim if hole.ending != :open {
    result.sum(step => step.penalties) == hole.shots.sum(shot => shot.penalties)
  }

  var steps = List<Step>()
  for position, shot in hole.shots {
    to: Outcome = match hole.shots.get(position + 1) {
      some(next) => :at(situation_of(next))
      none if hole.is_finished() => :holed
      none if is_picked_up_after_penalty(hole) => :at(situation_of(shot))
      none => break
    }

    steps.push(Step { from: situation_of(shot), to, penalties: shot.penalties })
  }

  steps
}

pub fn steps_in(round: Round) -> List<Step> { round.holes.flat_map(hole => steps_of(hole.play)) }

// The holes that have at least one step, finished or not. Figures "per round" scale these to 18.
pub fn count_played(round: Round) -> Int {
  round.holes.count(hole => not steps_of(hole.play).is_empty())
}
