// Compares one part of her game over two spells of play, for Progress and for a plan alike.
// Both are measured by one yardstick, so a difference between them is a change in her play.
import ./area { Area }
import ./gains { Strokes, Yardstick, rounded, total }
import ./round { Round }
import ./step { count_played }

pub const least_holes = 6
pub const least_shots = 10

// A change has to be this large to be worth a mention, however steady it is.
const least_change = 0.25

pub fn is_long_enough(round: Round) -> Bool { count_played(round) >= least_holes }

// The gains in one part of the game over some holes.
pub data Spell { gains: List<Strokes>, holes: Int }

pub fn spell_in(round: Round, area: Area, yardstick: Yardstick) -> Spell {
  Spell { gains: yardstick.gains_in(round, area), holes: count_played(round) }
}

pub fn merge(spells: [Spell]) -> Spell {
  Spell { gains: spells.flat_map(spell => spell.gains), holes: spells.sum(spell => spell.holes) }
}

pub fn Spell.per_round(self) -> F64 { F64(total(@gains)) * 18.0 / F64(@holes) }

// How far luck alone would move `per_round`, as a variance, going by how much the shots differ.
fn Spell.variance(self) -> F64 {
  mean = F64(total(@gains)) / F64(@gains.size)
  to_round = 18.0 / F64(@holes)
  @gains.sum(gain => (F64(gain) - mean) * (F64(gain) - mean)) * to_round * to_round
}

// The strokes gained in 18 holes, in each of the two spells.
pub data Shift { earlier: Strokes, recent: Strokes }

pub fn Shift.new(earlier: Spell, recent: Spell) -> Shift {
  Shift { earlier: rounded(earlier.per_round()), recent: rounded(recent.per_round()) }
}

pub fn Shift.change(self) -> Strokes { @recent - @earlier }

pub type Verdict = improving | slipping | steady | too_few

// A change counts if it's over `errors` standard errors.
pub fn judge(earlier: Spell, recent: Spell, errors: F64) -> Verdict {
  if min(earlier.gains.size, recent.gains.size) < least_shots { return :too_few }

  change = recent.per_round() - earlier.per_round()
  noise = errors * (earlier.variance() + recent.variance()).sqrt()
  if change.abs() <= max(noise, least_change) { return :steady }
  if change > 0.0 { :improving } else { :slipping }
}
