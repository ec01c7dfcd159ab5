import test_tabs { css, wait }
import ../helpers { open_diary, open_plans, plan_lines, set_last_day, start_plan }
import ../rules/helpers as golf

with test_tabs

test "a plan takes the advised part, today's date and the share on the slider" {
  tab = open_diary(golf.season())
  tab.type("Learn from", "My last 5 rounds")
  tab.type("Share of misses to fix", "35")
  tab.click("Start a plan")
  tab.click("Start")
  expect plan_lines(tab)[..3] == ["Approach", "Too soon to say", "From Mar 1, 2027"]
  expect tab.has_text(css(".hope"), "by fixing 35% of your misses")
}

test "a plan can start on any day" {
  tab = open_diary(golf.season())
  (day, side) = each(("1000-01-01", 0), ("9999-12-31", 1))
  start_plan(tab, day)
  expect tab.texts(css(".sides dd:first-of-type"))[side] == "No rounds"
}

test "a year that's only half typed starts no plan" {
  tab = open_diary(golf.season())
  start_plan(tab, "0026-06-04")
  expect tab.count(css("dialog")) == 1 and tab.address() == "/"
}

test "with no advice she has to choose the part, and a plan needs a start" {
  tab = open_diary([golf.round_of([])])
  start_plan(tab, "")
  expect tab.texts(css("dialog [role=alert]")) == ["Choose a part of the game."]
  tab.type("Part of the game", "Driving")
  tab.click("Start")
  expect tab.texts(css("dialog [role=alert]")) == ["Give the day that it starts."]

  tab.click("Cancel")
  tab.click("Progress")
  expect tab.has_text(css("#plans"), "You have none yet.") and plan_lines(tab).is_empty()
}

const ended: List<Text> = [
  "Putting",
  "Improving",
  "Jun 4, 2026 to Jun 5, 2026",
  "+8.00 a round, from −3.42 to +4.58",
  "You hoped to save 1.6 a round, by fixing 20% of your misses.",
  "3 rounds",
  "Missed 54 of 135",
  "2 rounds",
  "Missed 4 of 74",
]

test "once a plan has a last day, deleting or adding a later round changes nothing" {
  tab = open_plans(golf.season(), [golf.plan_from(4)])
  set_last_day(tab, "2026-06-05")
  expect plan_lines(tab) == ended and tab.count(css("dialog")) == 0

  wait(1s)
  tab.visit("/?screen=rounds&round=round-7")
  tab.click("More for this round")
  tab.click("Delete this round")
  wait(1s)
  expect plan_lines(open_plans([golf.putting_round(9, 18)], [])) == ended
}

test "a last day can be the start, but one before it is refused, and the plan stays as it was" {
  tab = open_plans(golf.season(), [golf.plan_from(4, last_day: 5)])
  set_last_day(tab, "2026-06-04")
  one_day = plan_lines(tab)
  expect one_day[1..3] == ["Too soon to say", "Jun 4, 2026 to Jun 4, 2026"]

  set_last_day(tab, "2026-06-03")
  expect tab.texts(css("dialog [role=alert]"))
    == ["The last day can't be before the start, which is Jun 4, 2026."]
  tab.click("Cancel")
  expect plan_lines(tab) == one_day
  wait(1s)
  tab.reload()
  expect plan_lines(tab) == one_day
}

test "a last day is cleared by its button, or by emptying its field" {
  tab = open_plans(golf.season(), [golf.plan_from(4, last_day: 5)])
  if each(true, false) {
    tab.click("Change its last day")
    expect tab.value("Last day") == "2026-06-05"
    tab.click("Clear it")
  } else {
    set_last_day(tab, "")
  }

  expect plan_lines(tab)[2] == "From Jun 4, 2026" and plan_lines(tab)[7] == "5 rounds"
}
