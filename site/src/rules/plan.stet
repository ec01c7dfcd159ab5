// A plan to practice one part of the game, and the rounds that show whether it worked.
import json { Json }
import time { Date }
import ./area { Area }
import ./practice { Percent }
import ./round { Round, latest }
import ./spell { is_long_enough }
import ./step { count_played }

pub const most_before = 10

// `mended` is the share of her misses that she hoped to fix.
pub data Plan { id: Text, area: Area, mended: Percent, start: Date, last_day: Date? = none }
  where start <= (last_day else start)

pub Plan is Json

// Returns false if the day is before the start. None leaves the plan open.
pub fn Plan.set_last_day(edit self, day: Date?) -> Bool {
  claim result == not (day is some(last) and last < old @start)
  claim identical(self, if result { Plan { ..old self, last_day: day } } else { old self })

  if day is some(last) and last < @start { return false }
  @last_day = day
  true
}

// An id begins with the time at which the plan was added, so it settles a tie.
pub fn latest_first(take plans: List<Plan>) -> List<Plan> {
  claim is_permutation(result, old plans)
  claim every later in 1..result.size { result[later - 1].start >= result[later].start }

  plans.sort_by(plan => (plan.start, plan.id[..]))
  plans.reverse()
  plans
}

pub data Sides { before: List<Round>, during: List<Round> }

// A plan's own rounds, from a diary that's oldest first.
pub fn Plan.sides(self, rounds: [Round]) -> Sides {
  spec earlier = rounds.filter(round => count_played(round) >= 6 and round.date < @start)
  claim result.before == earlier[max(0, earlier.size - 10)..]
  claim result.during
    == rounds.filter(round => count_played(round) >= 6 and is_in_span(self, round.date))

  // No round is on both sides. They don't even share a day.
  claim every before in result.before {
    every during in result.during { before.date < during.date }
  }

  Sides {
    before: latest(
      rounds.filter(round => round.date < @start and is_long_enough(round)),
      most_before,
    ),
    during: rounds.filter(round => @covers(round.date) and is_long_enough(round)),
  }
}

// Adding or deleting a round that's too short, or is after the last day, changes neither side.
pub proof fn others_dont_count(
  plan: Plan,
  earlier: [Round],
  other: Round,
  later: [Round],
  diary: [Round],
  without: [Round],
) {
  require diary == earlier + [other] + later and without == earlier + later
  require count_played(other) < 6 or (plan.last_day is some(last) and last < other.date)

  claim plan.sides(diary) == plan.sides(without)
}

fn Plan.covers(self, day: Date) -> Bool { @start <= day <= (@last_day else day) }

spec fn is_in_span(plan: Plan, day: Date) -> Bool {
  not (day < plan.start) and not (plan.last_day is some(last) and last < day)
}
