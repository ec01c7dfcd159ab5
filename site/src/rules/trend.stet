// Tells which parts of her game are improving, by comparing her recent rounds with those before.
import ./area { Area }
import ./gains { Strokes, Yardstick, rounded }
import ./game { Game }
import ./precise { Precise, precise }
import ./round { Round, latest }
import ./spell { Shift, Spell, Verdict, is_long_enough, judge, merge, spell_in }
import ./step { count_played }

pub const least_rounds = 4
pub const most_rounds = 20

// A change has to be over this many standard errors. Luck has six parts of the game to try, and
// gets past this in one of them for about one golfer in twenty.
const least_errors = 2.7

pub data Trend { key area: Area, dots: List<Dot>, shift: Shift, verdict: Verdict }

// One round's strokes gained in 18 holes. It's shown in hundredths, and read out in tenths.
pub data Dot { shown: Strokes, spoken: Precise }

// The latest rounds that are long enough to compare, from rounds that are oldest first.
pub fn comparable(rounds: [Round]) -> List<Round> {
  spec long = rounds.filter(round => count_played(round) >= 6)
  claim result == long[max(0, long.size - 20)..]

  latest(rounds.filter(is_long_enough), most_rounds)
}

// With an odd number of rounds, the middle one counts as earlier.
pub fn count_earlier(rounds: Int) -> Int { rounds - rounds / 2 }

// It's empty until there are enough rounds.
pub fn trends(rounds: [Round]) -> List<Trend> {
  claim result.is_empty() == (comparable(rounds).size < 4)

  compare(comparable(rounds))
}

// Two diaries with the same rounds to compare get the same figures, dots and verdicts, whatever
// else they hold.
pub proof fn compared_rounds_decide(one: [Round], other: [Round]) {
  require identical(comparable(one), comparable(other))

  claim if trends(one) returns first and trends(other) returns second { first == second }
}

// It's given the rounds to compare, and never the diary. Against a game that's learned from others,
// her usual shot would gain or lose, and playing fewer of them would look like a change.
fn compare(counted: [Round]) -> List<Trend> {
  if counted.size < least_rounds { return [] }

  yardstick = Game(counted).yardstick
  Area.all.map(area => trend(counted, area, yardstick))
}

fn trend(rounds: [Round], area: Area, yardstick: Yardstick) -> Trend {
  spells = rounds.map(round => spell_in(round, area, yardstick))
  middle = count_earlier(spells.size)
  (earlier, recent) = (merge(spells[..middle]), merge(spells[middle..]))

  Trend {
    area,
    dots: spells.map(dot_for),
    shift: Shift(earlier, recent),
    verdict: judge(earlier, recent, least_errors),
  }
}

fn dot_for(spell: Spell) -> Dot {
  gained = spell.per_round()
  Dot { shown: rounded(gained), spoken: precise(gained) }
}
