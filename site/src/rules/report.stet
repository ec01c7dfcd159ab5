// Whether a plan worked.
import ./area { Area, area_of, is_miss }
import ./game { Game }
import ./plan { Plan, Sides }
import ./practice
import ./precise { Precise }
import ./round { Round }
import ./spell { Shift, Verdict, judge, merge, spell_in }
import ./step { steps_in }

pub const least_rounds = 2

// Progress asks for more, but here luck has only the one part of the game that she named to try.
const least_errors = 2.0

// A side's rounds, and its misses and shots in the plan's part of the game.
pub data SideTotals { rounds: Int, misses: Int, shots: Int }

pub data Report {
  before: SideTotals,
  during: SideTotals,
  hoped_for: Precise?,
  shift: Shift?,  // It's against a game that's learned from both sides.
  verdict: Verdict,
}

pub fn Report.new(plan: Plan, rounds: [Round]) -> Report {
  claim result.before.rounds == plan.sides(rounds).before.size
  claim result.during.rounds == plan.sides(rounds).during.size

  // A figure that needs an empty side is left out, and no other is.
  claim (result.hoped_for is none) == (result.before.rounds == 0)
  claim (result.shift is none) == (result.before.rounds == 0 or result.during.rounds == 0)

  // She is never given a verdict from under two rounds on a side.
  claim if min(result.before.rounds, result.during.rounds) < 2 { result.verdict == :too_few }

  compare(plan, plan.sides(rounds))
}

// Two diaries that give a plan the same rounds give it the same report, whatever else they hold.
pub proof fn own_rounds_decide(plan: Plan, one: [Round], other: [Round]) {
  require identical(plan.sides(one), plan.sides(other))

  claim if Report(plan, one) returns first and Report(plan, other) returns second {
    first == second
  }
}

// It's given the plan's own rounds, and never the diary.
fn compare(plan: Plan, sides: Sides) -> Report {
  (before, during) = (sides.before, sides.during)
  var report = Report {
    before: total_side(before, plan.area),
    during: total_side(during, plan.area),
    hoped_for: if before.is_empty() {
      none
    } else {
      practice.saving(Game(before), [plan.area], plan.mended)
    },
    shift: none,
    verdict: :too_few,
  }

  if before.is_empty() or during.is_empty() { return report }

  yardstick = Game(before + during).yardstick
  earlier = merge(before.map(round => spell_in(round, plan.area, yardstick)))
  recent = merge(during.map(round => spell_in(round, plan.area, yardstick)))
  report.shift = Shift(earlier, recent)
  if min(before.size, during.size) >= least_rounds {
    report.verdict = judge(earlier, recent, least_errors)
  }

  report
}

fn total_side(rounds: [Round], area: Area) -> SideTotals {
  steps = rounds.flat_map(steps_in).filter(step => area_of(step.from) == area)
  SideTotals { rounds: rounds.size, misses: steps.count(is_miss), shots: steps.size }
}
