// Estimates the strokes that practice would save.
//
// A modest gain means the same in every part of the game: a share of her misses turn into shots
// like her own good ones from the same situation. The chain is then solved again, so a saving
// includes the chips and putts that would no longer be needed.
import ./area { Area, area_of, is_miss }
import ./chain { Chain, Forecast }
import ./game { Game }
import ./precise { Precise, count_tenths, precise }
import ./situation { Situation, all_situations, situation_count }
import ./step { Step }

// The share of misses that practice mends.
pub type Percent = Int where 0 <= it <= 100

// Some shots from one situation, with the strokes that they and all that followed them usually
// take.
type Group { shots: Int = 0, strokes: F64 = 0.0 }

fn Group.average(self) -> F64 { @strokes / F64(@shots) }

type Split { good: Group = Group {}, missed: Group = Group {} }

// It's zero where she has no good shot to copy, or where her misses have done no worse.
fn Split.cost_of_misses(self) -> F64 {
  if @good.shots == 0 or @missed.shots == 0 { return 0.0 }
  max(0.0, @missed.average() - @good.average()) * F64(@missed.shots)
}

// One split for each situation.
fn split_shots(learned: Chain, forecast: Forecast) -> List<Split> {
  var splits = List.filled(situation_count, Split {})
  for step, count in learned.counts {
    edit split = splits[step.from.index()]
    edit group = if is_miss(step) { split.missed } else { split.good }
    group.shots += count
    group.strokes += F64(count) * (F64(step.strokes()) + forecast.after(step.to))
  }

  splits
}

// The strokes saved in 18 holes by improving all of these parts at once. A gain in one situation
// can change which misses are worth mending in another, so it repeats until nothing more is saved.
pub fn saving(game: Game, areas: [Area], mended: Percent) -> Precise {
  var best = copy game.forecast
  loop {
    splits = split_shots(game.chain, best)
    next = game.chain.forecast_if(step => {
      if areas.has(area_of(step.from)) {
        weight_after_practice(step, splits[step.from.index()], mended)
      } else {
        1.0
      }
    })

    if game.round_under(next) > game.round_under(best) - negligible { break }
    best = next
  }

  precise(game.round_under(game.forecast) - game.round_under(best))
}

const negligible = 1e-9

// The good shots take on exactly the weight that the misses give up.
fn weight_after_practice(step: Step, split: Split, mended: Percent) -> F64 {
  if split.cost_of_misses() == 0.0 { return 1.0 }

  share = F64(mended) / 100.0
  if is_miss(step) {
    1.0 - share
  } else {
    1.0 + share * F64(split.missed.shots) / F64(split.good.shots)
  }
}

pub data Opportunity {
  key area: Area,
  saving: Precise,
  shots: Int,
  misses: Int,
  misses_per_round: Precise,
  focus: Situation?,  // The situation whose misses cost the most in all.
}

// Every part of the game, with the one that would save the most first.
pub fn opportunities(game: Game, mended: Percent) -> List<Opportunity> {
  claim result.size == Area.all.size
  claim every later in 1..result.size {
    result[later - 1].saving.units >= result[later].saving.units
  }

  splits = split_shots(game.chain, game.forecast)
  Area.all.map(area => opportunity(game, splits, area, mended)).sorted_by(it => -it.saving.units)
}

fn opportunity(game: Game, splits: [Split], area: Area, mended: Percent) -> Opportunity {
  situations = all_situations.filter(situation => area_of(situation) == area)
  misses = situations.sum(it => splits[it.index()].missed.shots)
  costly = situations.filter(it => splits[it.index()].cost_of_misses() > 0.0)

  Opportunity {
    area,
    saving: saving(game, [area], mended),
    shots: misses + situations.sum(it => splits[it.index()].good.shots),
    misses,
    misses_per_round: precise(game.per_round(F64(misses))),
    focus: costly.max_by(it => splits[it.index()].cost_of_misses()),
  }
}

// A saving that's shown as 0.0 is no reason to practice.
pub fn is_worth_advising(saving: Precise) -> Bool { count_tenths(saving) > 0 }

// None if no practice is known to save anything.
pub fn best_practice(game: Game, mended: Percent) -> Area? {
  // It's the part that saves the most, unless even that would be shown as 0.0.
  claim if opportunities(game, mended) returns ranked {
    result == if count_tenths(ranked[0].saving) >= 1 { some(ranked[0].area) } else { none }
  }

  best = try opportunities(game, mended).first()
  if is_worth_advising(best.saving) { best.area } else { none }
}
