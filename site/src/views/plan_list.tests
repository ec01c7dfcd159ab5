import test_tabs { css, open_tab, wait }
import ../helpers { log, open_diary, open_plans, plan_lines, start_plan, usual_18 }
import ../rules/helpers as golf

with test_tabs

const worked: List<Text> = [
  "Putting",
  "Improving",
  "From Jun 4, 2026",
  "+8.00 a round, from −5.04 to +2.96",
  "You hoped to save 1.6 a round, by fixing 20% of your misses.",
  "3 rounds",
  "Missed 54 of 135",
  "5 rounds",
  "Missed 10 of 185",
]

test "she starts the advised plan, and neither the slider nor the choice changes it" {
  tab = open_diary(golf.season())
  start_plan(tab, "2026-06-04")
  expect plan_lines(tab) == worked

  tab.click("Practice")
  tab.type("Share of misses to fix", "50")
  tab.type("Learn from", "My last 5 rounds")
  tab.click("Progress")
  expect plan_lines(tab) == worked

  wait(1s)
  tab.reload()
  expect plan_lines(tab) == worked
  tab.click("Practice")
  expect tab.value("Learn from") == "last_5"
}

test "an approach plan from the same day shows no change" {
  tab = open_diary(golf.season())
  start_plan(tab, "2026-06-04", area: "Approach")
  lines = plan_lines(tab)
  expect lines[..2] == ["Approach", "No clear change"] and lines[3].starts_with("0.00 a round")
  expect lines[5..] == ["3 rounds", "Missed 9 of 54", "5 rounds", "Missed 15 of 90"]
}

test "a plan with an empty side leaves out the figures that need it" {
  tab = open_plans(golf.season(), [golf.plan_from(1), golf.plan_from(9)])
  expect plan_lines(tab) == [
    "Putting",
    "Too soon to say",
    "From Jun 9, 2026",
    "You hoped to save 0.7 a round, by fixing 20% of your misses.",
    "8 rounds",
    "Missed 64 of 320",
    "No rounds",
    "Putting",
    "Too soon to say",
    "From Jun 1, 2026",
    "You aimed to fix 20% of your misses.",
    "No rounds",
    "8 rounds",
    "Missed 64 of 320",
  ]
}

test "logging a round's sixth hole brings it into the plan" {
  five_holes = golf.june_round(List.filled(5, "140t 15g 5g x"[..]), 9)
  tab = open_plans(golf.season() + [five_holes], [golf.plan_from(4)])
  expect plan_lines(tab) == worked

  other = open_tab("/?screen=rounds&round=round-9&hole=6")
  log(other, "140t 15g 5g x")
  expect other.count(css(".round-score strong")) == 0
  wait(1s)
  expect plan_lines(tab)[3] == "+6.96 a round, from −4.50 to +2.46"
  expect plan_lines(tab)[7..] == ["6 rounds", "Missed 16 of 191"]
}

test "correcting one of a plan's rounds updates it" {
  tab = open_plans(golf.season(), [golf.plan_from(4)])
  tab.click("Rounds")
  tab.click(css("tbody tr:last-child a"))
  tab.click("Reopen the hole")
  log(tab, "1g in")
  tab.click("Progress")
  expect plan_lines(tab)[6] == "Missed 55 of 136"
}

test "a plan can have a verdict where the chart has none" {
  (before, during, verdict, result) = each(
    (6, 2, "Improving", "+4.00 a round, from −2.22 to +1.78"),
    (2, 6, "Slipping", "−4.00 a round, from +1.78 to −2.22"),
  )
  rounds = [1, 2, 3, 4].map(day => golf.putting_round(day, if day < 3 { before } else { during }))
  tab = open_plans(rounds, [golf.plan_from(3)])
  expect plan_lines(tab)[1] == verdict and plan_lines(tab)[3] == result
  expect tab.texts(css(".trends .badge"))[5] == "No clear change"
  if before == 6 { expect tab.texts(css(".hope strong")) == ["1.0"] }
}

test "plans are listed latest start first, even with too few rounds for the charts" {
  tab = open_plans(golf.season()[..2], [2, 9, 1].map(day => golf.plan_from(day)))
  expect tab.texts(css("h1")) == ["Progress takes a few rounds to show"]
  expect tab.texts(css(".dates")) == ["From Jun 9, 2026", "From Jun 2, 2026", "From Jun 1, 2026"]
}

test "two tabs each start a plan at the same time, and both are kept" {
  first = open_diary(golf.season())
  second = open_tab("/")
  for tab in [first, second] { tab.click("Start a plan") }
  second.type("Part of the game", "Bunkers")
  for tab in [first, second] { tab.click("Start") }
  wait(1s)
  first.reload()
  for tab in [first, second] {
    expect tab.texts(css(".plan h3")).sorted() == ["Bunkers", "Putting"]
  }
}

test "a saved plan that can't be read is reported, and the others still show" {
  tab = open_plans(golf.season(), [golf.plan_from(4)])
  tab.store_file("plans/torn", `{"id":`.bytes)
  tab.reload()
  expect tab.is_visible("1 saved plan couldn't be read, and so won't be shown.")
  expect plan_lines(tab) == worked
}

test "one press chooses the rounds since a plan's start, past its last day, and opens Practice" {
  tab = open_plans(golf.season(), [golf.plan_from(4, last_day: each(none, some(5)))])
  tab.click("Learn from rounds since Jun 4, 2026")
  expect tab.texts(css("h1")) == ["Start here. Practice your approach shots."]
  expect usual_18(tab) == "58.0" and tab.texts(css(".chosen")) == ["That's 5 of your 8 rounds."]
  expect tab.value("First day to learn from") == "2026-06-04"
}

test "a deleted plan stays deleted, unless she presses Undo" {
  tab = open_plans(golf.season(), [golf.plan_from(4), golf.plan_from(1)])
  tab.click(css(".plan:first-child button", text: "Delete"))
  expect tab.texts(css(".dates")) == ["From Jun 1, 2026"]

  is_undone = each(false, true)
  if is_undone { tab.click("Undo") }
  wait(1s)
  tab.reload()
  expect tab.count(css(".plan")) == 1 + Int(is_undone)
  expect (plan_lines(tab).starts_with(worked)) == is_undone
}

test "on a phone, a new plan is brought into view, and its press opens Practice at the top" {
  tab = open_diary(golf.season())
  tab.resize(360, 740)
  start_plan(tab, "2026-06-04")
  wait(1s)
  expect 0.0 < tab.bounding_box(css(".plan h3")).y < 500.0
  expect not tab.overflows_horizontally(css("html"))

  tab.click("Learn from rounds since Jun 4, 2026")
  wait(1s)
  expect 0.0 < tab.bounding_box("Learn from").y < 200.0
  expect not tab.overflows_horizontally(css("html"))
}
