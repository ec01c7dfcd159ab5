import ./choice { Choice }
import ./helpers { AnyHole, june, june_round, plan_from, putting_round, season }

fn side_totals(report: Report) -> Text {
  [report.before, report.during].map(it => "{it.rounds}: {it.misses} of {it.shots}").join(", ")
}

test "her putting plan worked" {
  report = Report(plan_from(4), season())
  expect side_totals(report) == "3: 54 of 135, 5: 10 of 185"
  expect report.hoped_for is some(saving) and 1.55 <= saving < 1.65
  expect report.shift == Shift { earlier: -5.04, recent: 2.96 } and report.verdict == :improving
}

test "her approach shots didn't change" {
  report = Report(Plan { ..plan_from(4), area: :approach }, season())
  expect side_totals(report) == "3: 9 of 54, 5: 15 of 90"
  expect report.shift?.change() == 0.00 and report.verdict == :steady
}

test "a plan that has ended is measured against its own rounds alone" {
  plan = plan_from(4, last_day: 5)
  report = Report(plan, season())
  expect side_totals(report) == "3: 54 of 135, 2: 4 of 74"
  expect report.shift == Shift { earlier: -3.42, recent: 4.58 } and report.verdict == :improving

  expect Report(plan, season().filter(round => round.date != june(7))) == report
  expect Report(plan, season() + [putting_round(9, 18)]) == report
}

test "it's too soon to say with one round on a side, however large the change" {
  report = Report(each(plan_from(4, last_day: 4), plan_from(2)), season())
  expect report.verdict == :too_few and report.shift is not none
}

test "it's too soon to say until each side has ten shots" {
  (bunker_shots, verdict) = each((4, Verdict.too_few), (5, Verdict.steady))
  lines = List.filled(bunker_shots, "140t 15s 2g in"[..]) + List.filled(4, "140t 2g in"[..])
  enough = List.filled(5, "140t 15s 2g in"[..]) + List.filled(4, "140t 2g in"[..])
  varied = each(1, 4)
  rounds = [1, 2, 3, 4].map(day => june_round(if day == varied { lines } else { enough }, day))
  expect Report(Plan { ..plan_from(3), area: :bunkers }, rounds).verdict == verdict
}

test "a figure that needs an empty side is left out" {
  first = Report(plan_from(1), season())
  expect side_totals(first) == "0: 0 of 0, 8: 64 of 320"
  expect first.hoped_for is none and first.shift is none and first.verdict == :too_few

  last = Report(plan_from(9), season())
  expect side_totals(last) == "8: 64 of 320, 0: 0 of 0"
  expect last.hoped_for == practice.saving(Game(season()), [:putting], 20)
  expect last.shift is none and last.verdict == :too_few
}

test "the saving that she hoped for goes by the plan's share" {
  hoped_for = Report(Plan { ..plan_from(4), mended: 50 }, season()).hoped_for
  expect hoped_for == practice.saving(Game(season()[..3]), [:putting], 50)
  expect hoped_for != Report(plan_from(4), season()).hoped_for
}

test "a round counts from its sixth hole, even if she finished none" {
  picked_up = List.filled(6, "140t 15g 5g x"[..])
  expect Report(plan_from(4), season() + [june_round(picked_up[..5], 9)])
    == Report(plan_from(4), season())

  report = Report(plan_from(4), season() + [june_round(picked_up, 9)])
  expect side_totals(report) == "3: 54 of 135, 6: 16 of 191"
  expect report.shift == Shift { earlier: -4.50, recent: 2.46 }
}

test "twice the standard error is enough for a plan, and less isn't" {
  (before, during, verdict) =
    each((6, 2, Verdict.improving), (2, 6, Verdict.slipping), (5, 2, Verdict.steady))
  rounds = [1, 2, 3, 4].map(day => putting_round(day, if day < 3 { before } else { during }))
  report = Report(plan_from(3), rounds)
  expect report.shift?.change().units == 100 * (before - during) and report.verdict == verdict
}

type Day = Int where 1 <= it <= 16

// A generated round of four or six holes that are alike, and then one other.
data AnyRound { day: Day, usual: AnyHole, last: AnyHole, is_short: Bool }

fn AnyRound.played(self) -> Round {
  lines = List.filled(if @is_short { 4 } else { 6 }, @usual.line()) + [@last.line()]
  june_round(lines.map(line => line[..]), @day)
}

test "a plan's report is the same in a diary of only its own rounds" (
  drawn: List<AnyRound>,
  area: Area,
  start: Day,
  length: Day?,
) {
  rounds = round.in_order(drawn.map(it => it.played()))
  plan = Plan { ..plan_from(start, last_day: length.map(days => min(30, start + days - 1))), area }
  sides = plan.sides(rounds)
  expect Report(plan, rounds) == Report(plan, sides.before + sides.during)
}

// She misses twelve greens, and takes two chips to reach some of them.
fn chipping_round(number: Int, duffs: Int) -> Round {
  lines = List.filled(duffs, "140t 30r 10r 15g 2g in"[..])
    + List.filled(12 - duffs, "140t 30r 15g 2g in"[..])
    + List.filled(6, "140t 15g 2g in"[..])
  Round { ..june_round(lines, 1), date: june(1).plus_days(number) else panic("it's in 2026") }
}

test "a golfer who mends her chipping after 30 poor rounds sees that it worked, and moves on" {
  rounds = List.filled_by(40, number => chipping_round(number, if number < 30 { 9 } else { 1 }))
  plan = Plan { ..plan_from(1), area: :short_game, start: rounds[30].date }
  report = Report(plan, rounds)
  expect report.verdict == :improving and side_totals(report) == "10: 180 of 210, 10: 20 of 130"

  lately = Game(Choice.since(plan.start).pick(rounds))
  expect Game(rounds).usual_round() == 73.00 and lately.usual_round() == 67.00
  expect practice.best_practice(lately, 20) == Area.approach
}
