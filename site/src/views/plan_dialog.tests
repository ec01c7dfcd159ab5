import test_tabs { css }
import ../helpers { open_diary, plan_lines, start_plan }
import ../rules/helpers as golf

with test_tabs

test "a plan takes the advised part, today's date and the share on the slider" {
  tab = open_diary(golf.season())
  tab.type("Learn from", "My last 5 rounds")
  tab.type("Share of misses to fix", "35")
  tab.click("Start a plan")
  tab.click("Start")
  expect plan_lines(tab)[..3] == ["Approach", "Too soon to say", "From Mar 1, 2027"]
  expect tab.has_text(css(".hope"), "by fixing 35% of your misses")
}

test "a plan can start on any day" {
  tab = open_diary(golf.season())
  (day, side) = each(("1000-01-01", 0), ("9999-12-31", 1))
  start_plan(tab, day)
  expect tab.texts(css(".sides dd:first-of-type"))[side] == "No rounds"
}

test "a year that's only half typed starts no plan" {
  tab = open_diary(golf.season())
  start_plan(tab, "0026-06-04")
  expect tab.count(css("dialog")) == 1 and tab.address() == "/"
}

test "with no advice she has to choose the part, and a plan needs a start" {
  tab = open_diary([golf.round_of([])])
  start_plan(tab, "")
  expect tab.texts(css("dialog [role=alert]")) == ["Choose a part of the game."]
  tab.type("Part of the game", "Driving")
  tab.click("Start")
  expect tab.texts(css("dialog [role=alert]")) == ["Give the day that it starts."]

  tab.click("Cancel")
  tab.click("Progress")
  expect tab.has_text(css("#plans"), "You have none yet.") and plan_lines(tab).is_empty()
}
