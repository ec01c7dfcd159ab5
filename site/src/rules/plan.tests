import ./helpers { days_of, june, june_round, plan_from, putting_round, season }

fn days_on_sides(plan: Plan, rounds: [Round]) -> (List<Int>, List<Int>) {
  sides = plan.sides(rounds)
  (days_of(sides.before), days_of(sides.during))
}

test "the start and the last day are both during the plan" {
  expect days_on_sides(plan_from(4), season()) == ([1, 2, 3], [4, 5, 6, 7, 8])
  expect days_on_sides(plan_from(4, last_day: 5), season()) == ([1, 2, 3], [4, 5])
  expect days_on_sides(plan_from(4, last_day: 4), season()) == ([1, 2, 3], [4])
}

test "either side can be empty" {
  expect plan_from(1).sides(season()) == Sides { before: [], during: season() }
  expect plan_from(9).sides(season()) == Sides { before: season(), during: [] }
  expect plan_from(1).sides([]) == Sides { before: [], during: [] }
}

test "Before is her last ten rounds of six holes or more, and During has no limit" {
  five_holes = List.filled(5, "140t in"[..])
  earlier = List.filled_by(11, index => putting_round(index + 1, 0)) + [june_round(five_holes, 12)]
  later = List.filled(25, putting_round(13, 0)) + [june_round(five_holes + ["140t x"], 14)]
  expect plan_from(13).sides(earlier + later)
    == Sides { before: earlier[1..11], during: later[..25] }
}

test "a last day can be given, changed and cleared, but can't be before the start" {
  var plan = plan_from(4)
  expect plan.set_last_day(june(5)) and plan == plan_from(4, last_day: 5)
  expect not plan.set_last_day(june(3)) and plan == plan_from(4, last_day: 5)
  expect plan.set_last_day(june(4)) and plan == plan_from(4, last_day: 4)
  expect plan.set_last_day(none) and plan == plan_from(4)
}

test "the latest start comes first, and then the plan that was added later" {
  plans = [(4, "1"), (9, "2"), (4, "3"), (1, "4")].map(((day, id)) => Plan { ..plan_from(day), id })
  expect latest_first(plans).map(plan => plan.id) == ["2", "3", "1", "4"]
}
