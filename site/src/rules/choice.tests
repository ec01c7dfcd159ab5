import ./game { Game }
import ./helpers { days_of, june, june_round, putting_round, season }

test "each choice picks its rounds from the season, and learns her usual 18 holes from them" {
  (choice, first_day, usual) = each(
    (Choice.all, 1, "61.000000000"),
    (Choice.last(5), 4, "58.000000000"),
    (Choice.last(10), 1, "61.000000000"),
    (Choice.since(june(3)), 3, "59.333333333"),
    (Choice.since(june(8)), 8, "58.000000000"),
  )
  chosen = choice.pick(season())
  expect chosen == season()[first_day - 1..]
  expect Game(chosen).usual_round().text() == usual
}

test "the last 20 are twenty" {
  rounds = List.filled_by(21, index => putting_round(index + 1, 0))
  expect Choice.last(20).pick(rounds) == rounds[1..]
}

test "a round with no shot to learn from takes no place among the last, but one shot is enough" {
  (line, days) = each(
    ("x", [4, 5, 6, 7, 8]),
    ("140t", [4, 5, 6, 7, 8]),
    ("140t x", [4, 5, 6, 7, 8]),
    ("140t 15g", [5, 6, 7, 8, 9]),
    ("140t+1 x", [5, 6, 7, 8, 9]),
  )
  rounds = season() + [june_round([line], 9), june_round([], 10)]
  expect days_of(Choice.last(5).pick(rounds)) == days
}

test "a date after her last round leaves none, and so does an empty diary" {
  expect Choice.since(june(9)).pick(season()).is_empty()
  expect each(Choice.all, Choice.last(5), Choice.since(june(1))).pick([]).is_empty()
}
