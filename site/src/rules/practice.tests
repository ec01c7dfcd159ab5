import ./gains { Strokes, rounded }
import ./helpers { AnyHole, diary_of, green_hit, green_missed, place, round_of, three_putted }

fn hundredths(figure: Precise) -> Strokes { rounded(F64(figure)) }

fn savings(game: Game, mended: Percent) -> List<(Area, Strokes)> {
  opportunities(game, mended)
    .filter(it => it.saving != 0.00)
    .map(it => (it.area, hundredths(it.saving)))
}

test "a saving is the misses that are mended, times what each one costs" {
  // With so many rounds the guesses count for nothing. In 18 holes, 9 missed greens cost a stroke
  // each, and so do 4.5 poor first putts. No chip or five-footer was ever good, so those save
  // nothing.
  game = Game(List.filled(5000, round_of([green_hit, green_missed, green_missed, three_putted])))
  expect savings(game, 20) == [(Area.approach, 1.80), (Area.putting, 0.90)]
  expect savings(game, 50) == [(Area.approach, 4.50), (Area.putting, 2.25)]
  expect hundredths(saving(game, Area.all, 20)) == 2.70
  expect game.usual_round() == 67.50
}

test "an opportunity counts its shots and misses, and names the costliest situation" {
  game = Game([round_of([green_hit, green_missed, "90t 15g x", "90t+2 15r x", "90t x"])])
  best = opportunities(game, 20)[0]
  expect (best.area, best.shots, best.misses, best.focus)
    == (Area.approach, 4, 2, some(place("90t")))
  expect best.misses_per_round == 9.0
}

test "with no rounds, or no misses, there is no advice" {
  expect best_practice(Game([]), 20) is none
  expect best_practice(Game([round_of([green_hit])]), 20) is none
}

test "practice never costs strokes, and more of it never saves fewer" (holes: List<AnyHole>) {
  game = Game(diary_of(holes.map(it => it.logged())))
  for area in Area.all {
    expect 0.00 == saving(game, [area], 0) <= saving(game, [area], 20) <= saving(game, Area.all, 20)
    expect saving(game, [area], 20) <= saving(game, [area], 50)
  }
}

test "practicing everything saves no less than one part, when a gain makes a miss the better shot" {
  game = Game([round_of(["15s 30g 180w 30g x", "30g+1 30g x", "380t 180w 380t in"])])
  for area in Area.all {
    expect saving(game, [area], 20) <= saving(game, Area.all, 20)
  }
}

test "where no miss is known to cost anything, no situation is named as the costliest" {
  expect opportunities(Game([round_of([green_hit])]), 20).all(it => it.focus is none)
}
