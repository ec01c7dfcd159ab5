import ./chain { learn }
import ./helpers { AnyHole, diary_of, hole_of, round_of }

// With nothing learned, this has the starting guesses: 5.10 from the tee at 380 yards, 3.70 from
// the rough at 140, 2.00 from 12 feet and 1.10 from 2 feet.
fn guesses() -> Yardstick { Yardstick(learn([]).forecast()) }

test "a shot is charged with its penalty, and the gains add up" {
  hole = hole_of("380t 140r+1 12g 2g in")
  expect guesses().gains(hole) == [0.40, -0.30, -0.10, 0.10]
  expect guesses().ledger(hole) == Ledger { expected: 5.10, score: 5, gained: 0.10 }
}

test "an abandoned hole has no ledger, and no gain for its last shot" {
  hole = hole_of("380t 140r+1 12g 2g x")
  expect guesses().gains(hole) == [0.40, -0.30, -0.10]
  expect guesses().ledger(hole) is none
}

test "a round's gains go to the part of the game that each shot started in" {
  round = round_of(["380t 140r+1 12g 2g in", "380t 140r x"])
  expect Area.all.map(area => total(guesses().gains_in(round, area)))
    == [0.80, 0.00, -0.30, 0.00, 0.00, 0.00]
  expect guesses().gains_in(round, :putting) == [-0.10, 0.10]
}

test "the parts of the game share out exactly the holes' gains" (holes: List<AnyHole>) {
  rounds = diary_of(holes.map(it => it.logged()))
  yardstick = Yardstick(learn(rounds).forecast())
  for round in rounds {
    by_area = Area.all.flat_map(area => yardstick.gains_in(round, area))
    by_hole = round.holes.flat_map(hole => yardstick.gains(hole.play))
    expect by_area.sorted() == by_hole.sorted()
  }
}

test "what she usually takes on finished holes adds up to what she took" (holes: List<AnyHole>) {
  rounds = diary_of(holes.map(it => AnyHole { ..it, is_abandoned: false }.logged()))
  yardstick = Yardstick(learn(rounds).forecast())
  ledgers = rounds.flat_map(round => round.holes.filter_map(hole => yardstick.ledger(hole.play)))
  expect ledgers.size == holes.size

  // Rounding moves each hole's figure by half a hundredth at most.
  excess = ledgers.sum(ledger => ledger.expected.units - 100 * ledger.score)
  expect 2 * excess.abs() <= holes.size
}
