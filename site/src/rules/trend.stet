// Tells which parts of her game are improving, by comparing her recent rounds with those before.
// Both halves are measured by one yardstick, so a difference between them is a change in her play.
import ./area { Area }
import ./gains { Strokes, Yardstick, rounded, total }
import ./game { Game }
import ./precise { Precise, precise }
import ./round { Round, latest }
import ./step { count_played }

pub const least_rounds = 4
pub const most_rounds = 20
pub const least_holes = 6
pub const least_shots = 10

// A change has to be this large to be worth a mention, however steady it is.
const least_change = 0.25

// It also has to be over this many standard errors. Luck has six parts of the game to try, and gets
// past this in one of them for about one golfer in twenty.
const least_errors = 2.7

pub type Verdict = improving | slipping | steady | too_few

// Every figure is the strokes gained in 18 holes.
pub data Trend {
  key area: Area,
  by_round: List<Strokes>,
  precise_by_round: List<Precise>,  // The same figures, for reading out in tenths.
  earlier: Strokes,
  recent: Strokes,
  verdict: Verdict,
}

pub fn Trend.change(self) -> Strokes { @recent - @earlier }

pub fn is_long_enough(round: Round) -> Bool { count_played(round) >= least_holes }

// The latest rounds that are long enough to compare, from rounds that are oldest first.
pub fn comparable(rounds: [Round]) -> List<Round> {
  spec long = rounds.filter(round => count_played(round) >= 6)
  claim result == long[max(0, long.size - 20)..]

  latest(rounds.filter(is_long_enough), most_rounds)
}

// With an odd number of rounds, the middle one counts as earlier.
pub fn count_earlier(rounds: Int) -> Int { rounds - rounds / 2 }

// It's empty until there are enough rounds.
pub fn trends(rounds: [Round]) -> List<Trend> {
  claim result.is_empty() == (comparable(rounds).size < 4)

  compare(comparable(rounds))
}

// Two diaries with the same rounds to compare get the same figures, dots and verdicts, whatever
// else they hold.
pub proof fn compared_rounds_decide(one: [Round], other: [Round]) {
  require identical(comparable(one), comparable(other))

  claim if trends(one) returns first and trends(other) returns second { first == second }
}

// It's given the rounds to compare, and never the diary. Against a game that's learned from others,
// her usual shot would gain or lose, and playing fewer of them would look like a change.
fn compare(counted: [Round]) -> List<Trend> {
  if counted.size < least_rounds { return [] }

  yardstick = Game(counted).yardstick
  Area.all.map(area => trend(counted, count_earlier(counted.size), area, yardstick, least_errors))
}

// Compares the rounds from `middle` on with those before it. A change counts if it's over `errors`
// standard errors.
pub fn trend(rounds: [Round], middle: Int, area: Area, yardstick: Yardstick, errors: F64) -> Trend {
  require 0 < middle < rounds.size

  spells = rounds.map(round => Spell {
    gains: yardstick.gains_in(round, area),
    holes: count_played(round),
  })

  (earlier, recent) = (merge(spells[..middle]), merge(spells[middle..]))

  Trend {
    area,
    by_round: spells.map(spell => rounded(spell.per_round())),
    precise_by_round: spells.map(spell => precise(spell.per_round())),
    earlier: rounded(earlier.per_round()),
    recent: rounded(recent.per_round()),
    verdict: judge(earlier, recent, errors: errors),
  }
}

// The gains in one part of the game over some holes.
type Spell { gains: List<Strokes>, holes: Int }

fn merge(spells: [Spell]) -> Spell {
  Spell { gains: spells.flat_map(spell => spell.gains), holes: spells.sum(spell => spell.holes) }
}

fn Spell.per_round(self) -> F64 { F64(total(@gains)) * 18.0 / F64(@holes) }

// How far luck alone would move `per_round`, as a variance, going by how much the shots differ.
fn Spell.variance(self) -> F64 {
  mean = F64(total(@gains)) / F64(@gains.size)
  scale = 18.0 / F64(@holes)
  @gains.sum(gain => (F64(gain) - mean) * (F64(gain) - mean)) * scale * scale
}

fn judge(earlier: Spell, recent: Spell, errors: F64 = least_errors) -> Verdict {
  if min(earlier.gains.size, recent.gains.size) < least_shots { return :too_few }

  change = recent.per_round() - earlier.per_round()
  noise = errors * (earlier.variance() + recent.variance()).sqrt()
  if change.abs() <= max(noise, least_change) { return :steady }
  if change > 0.0 { :improving } else { :slipping }
}
