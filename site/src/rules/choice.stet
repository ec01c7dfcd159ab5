// Which of her rounds the page learns from.
import json { Json }
import time { Date }
import ./round { Round, latest }
import ./step { count_played, steps_of }

pub type Count = Int where it is 5 | 10 | 20

pub type Choice = all | last(Count) | since(Date)
pub Choice is Json

// The chosen rounds, from a diary that's oldest first.
pub fn Choice.pick(self, rounds: [Round]) -> List<Round> {
  claim if self == :all { result == rounds }
  claim if self is :since(day) { result == rounds.filter(round => not (round.date < day)) }

  // A round with no shot to learn from takes no place among the last.
  claim if self is :last(count) {
    played = rounds.filter(has_shot_to_learn)
    result.size == min(count, played.size) and result == played[played.size - result.size..]
  }

  // No choice invents a round, or changes one.
  claim every round in result { rounds.has(round) }

  match self {
    :all => rounds
    :last(count) => latest(rounds.filter(round => count_played(round) > 0), count)
    :since(day) => rounds.filter(round => round.date >= day)
  }
}

spec fn has_shot_to_learn(round: Round) -> Bool {
  any hole in round.holes { steps_of(hole.play).size > 0 }
}
