import ./gains { rounded }
import ./helpers { AnyHole, WildHole, diary_of, green_hit, green_missed, hole_of, place, round_of }
import ./shot { Shot }

test "an unfinished hole counts as what she usually needs from its tee, and not as its strokes" {
  // Her two scores set a scale of 5/6, which makes the guesses 4.417 and 3.125. The other hole has
  // two strokes, but needs (1 + 3.125 + 2 × 4.417) / 3, or 4.319. With the 2s, that's 49.92 on 18.
  rounds = [round_of(["30g+1 in", "30g+1 in"]), round_of([each("380t 140f x", "380t 140f")])]
  expect rounded(F64(Game(rounds).usual_round())) == 49.92
}

test "no figure depends on an open hole's last penalty, or on picking up without one" (
  holes: List<AnyHole>,
) {
  rounds = diary_of(holes.map(it => it.logged()))
  picked_up = Game(rounds + [round_of(["380t 140f x"])])
  left_open = Game(rounds + [round_of([each("380t 140f", "380t 140f+4")])])
  expect picked_up.usual_round() == left_open.usual_round() >= 18.00
  expect picked_up.forecast == left_open.forecast
}

test "picking up after a penalty teaches just what playing that shot again does" (
  others: List<AnyHole>,
  before: List<Shot>,
  last: Shot,
) {
  lost = Shot { ..last, penalties: max(last.penalties, 1) }
  games = [[lost][..], [lost, Shot { ..lost, penalties: 0 }][..]].map(shots => {
    hole = WildHole { shots: before + shots, ending: :abandoned }.logged()
    Game(diary_of(others.map(it => it.logged())) + diary_of([hole]))
  })

  expect games[0] == games[1]
}

// Making a Game panics if what's learned is under one stroke, or doesn't fit her scores.
test "whatever she has logged, what's learned passes its checks" (wild: List<WildHole>) {
  holes = wild.map(it => it.logged())
  finished = wild.map(it => WildHole { ..it, ending: :holed }.logged())
  for diary in [diary_of(holes), diary_of(finished)] {
    game = Game(diary)
    expect game.holes_played() == 0 or game.usual_round() >= 18.00
  }
}

test "the checks pass on freak diaries too, where the guesses' scale is zero or huge" {
  endless = "{"1g+4 ".repeat(2000)}in"
  aces = List.filled(3000, hole_of("140t in"))
  for holes in [aces, [hole_of(endless)], aces + [hole_of(endless)]] {
    game = Game(diary_of(holes))
    expect game.usual_round().units
      == units_in_one * 18 * holes.sum(hole => hole.strokes()) / holes.size
    expect game.yardstick.from(place("2g")) >= 1.00
  }
}

test "another golfer's figures don't fit her scores" {
  (hers, other) = ([round_of([green_hit])], [round_of([green_missed])])
  expect fits_scores(Game(hers).yardstick, hers) and not fits_scores(Game(other).yardstick, hers)
}
