import ./gains { Strokes, rounded }
import ./helpers { AnyHole, WildHole, diary_of, hole_of, place, round_of }
import ./shot { Shot }

const green_hit = "140t 15g 2g in"
const green_missed = "140t 15r 15g 2g in"
const three_putts = "140t 15g 5g 2g in"

fn hundredths(figure: Precise) -> Strokes { rounded(F64(figure)) }

fn savings(game: Game, mended: Percent) -> List<(Area, Strokes)> {
  game.opportunities(mended)
    .filter(it => it.saving != 0.00)
    .map(it => (it.area, hundredths(it.saving)))
}

test "a saving is the misses that are mended, times what each one costs" {
  // With so many rounds the guesses count for nothing. In 18 holes, 9 missed greens cost a stroke
  // each, and so do 4.5 poor first putts. No chip or five-footer was ever good, so those save
  // nothing.
  game = Game(List.filled(5000, round_of([green_hit, green_missed, green_missed, three_putts])))
  expect savings(game, 20) == [(Area.approach, 1.80), (Area.putting, 0.90)]
  expect savings(game, 50) == [(Area.approach, 4.50), (Area.putting, 2.25)]
  expect hundredths(game.saving(Area.all, 20)) == 2.70
  expect game.usual_round() == 67.50
}

test "an opportunity counts its shots and misses, and names the costliest situation" {
  game = Game([round_of([green_hit, green_missed, "90t 15g x", "90t+2 15r x", "90t x"])])
  best = game.opportunities(20)[0]
  expect (best.area, best.shots, best.misses, best.focus)
    == (Area.approach, 4, 2, some(place("90t")))
  expect best.misses_per_round == 9.0
}

test "with no rounds, or no misses, there is no advice" {
  expect Game([]).best_practice(20) is none
  expect Game([round_of([green_hit])]).best_practice(20) is none
}

test "practice never costs strokes, and more of it never saves fewer" (holes: List<AnyHole>) {
  game = Game(diary_of(holes.map(it => it.logged())))
  for area in Area.all {
    expect 0.00 == game.saving([area], 0) <= game.saving([area], 20) <= game.saving(Area.all, 20)
    expect game.saving([area], 20) <= game.saving([area], 50)
  }
}

test "advice is consistent only if there are enough holes, and both piles of rounds give it" {
  wild = round_of(List.filled(8, green_missed[..]) + [green_hit])
  shaky = round_of(List.filled(2, three_putts[..]) + List.filled(7, green_hit[..]))
  expect confidence(List.filled(5, wild), :approach, 20) == :too_early
  expect confidence(List.filled(6, wild), :approach, 20) == :consistent
  expect confidence([wild, shaky, wild, shaky, wild, shaky], :approach, 20) == :mixed
}

test "practicing everything saves no less than one part, when a gain makes a miss the better shot" {
  game = Game([round_of(["15s 30g 180w 30g x", "30g+1 30g x", "380t 180w 380t in"])])
  for area in Area.all { expect game.saving([area], 20) <= game.saving(Area.all, 20) }
}

test "an unfinished hole counts as what she usually needs from its tee, and not as its strokes" {
  // Her two scores set a scale of 5/6, which makes the guesses 4.417 and 3.125. The other hole has
  // two strokes, but needs (1 + 3.125 + 2 × 4.417) / 3, or 4.319. With the 2s, that's 49.92 on 18.
  rounds = [round_of(["30g+1 in", "30g+1 in"]), round_of([each("380t 140f x", "380t 140f")])]
  expect hundredths(Game(rounds).usual_round()) == 49.92
}

test "no figure depends on an open hole's last penalty, or on picking up without one" (
  holes: List<AnyHole>,
) {
  rounds = diary_of(holes.map(it => it.logged()))
  picked_up = Game(rounds + [round_of(["380t 140f x"])])
  left_open = Game(rounds + [round_of([each("380t 140f", "380t 140f+4")])])
  expect picked_up.usual_round() == left_open.usual_round() >= 18.00
  expect picked_up.forecast == left_open.forecast
}

test "picking up after a penalty teaches just what playing that shot again does" (
  others: List<AnyHole>,
  before: List<Shot>,
  last: Shot,
) {
  lost = Shot { ..last, penalties: max(last.penalties, 1) }
  games = [[lost][..], [lost, Shot { ..lost, penalties: 0 }][..]].map(shots => {
    hole = WildHole { shots: before + shots, ending: :abandoned }.logged()
    Game(diary_of(others.map(it => it.logged())) + diary_of([hole]))
  })

  expect games[0] == games[1]
}

// Making a Game panics if what's learned is under one stroke, or doesn't fit her scores.
test "whatever she has logged, what's learned passes its checks" (wild: List<WildHole>) {
  holes = wild.map(it => it.logged())
  finished = wild.map(it => WildHole { ..it, ending: :holed }.logged())
  for diary in [diary_of(holes), diary_of(finished)] {
    game = Game(diary)
    expect game.holes_played() == 0 or game.usual_round() >= 18.00
  }
}

test "the checks pass on freak diaries too, where the guesses' scale is zero or huge" {
  endless = "{"1g+4 ".repeat(2000)}in"
  aces = List.filled(3000, hole_of("140t in"))
  for holes in [aces, [hole_of(endless)], aces + [hole_of(endless)]] {
    game = Game(diary_of(holes))
    expect game.usual_round().units
      == units_in_one * 18 * holes.sum(hole => hole.strokes()) / holes.size
    expect game.yardstick.from(place("2g")) >= 1.00
  }
}

test "another golfer's figures don't fit her scores" {
  (hers, other) = ([round_of([green_hit])], [round_of([green_missed])])
  expect fits_scores(Game(hers).yardstick, hers) and not fits_scores(Game(other).yardstick, hers)
}

test "a blank round isn't dealt to a pile, and a round of one hole counts toward the 54" {
  wild = round_of(List.filled(8, green_missed[..]) + [green_hit])
  spaced = List.filled(6, wild).flat_map(round => [round, round_of([])])
  expect confidence(spaced, :approach, 20) == :consistent

  short = [round_of(List.filled(8, green_missed[..])), round_of([green_hit])]
  expect confidence(List.filled(5, wild) + short, :approach, 20) == :consistent
}

test "where no miss is known to cost anything, no situation is named as the costliest" {
  expect Game([round_of([green_hit])]).opportunities(20).all(it => it.focus is none)
}
