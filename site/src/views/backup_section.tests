import json
import test_tabs { css, open_tab, wait }
import ../helpers {
  cells, log, marks, open_diary, open_plans, plan_lines, restore_from, set_last_day, usual_18,
}
import ../rules/helpers as golf
import ../rules/round { Round }

with test_tabs

test "a backup carries her rounds to another browser, and only once" {
  rounds = [golf.round_of(["140t 2g in"], day: 1), golf.round_of(["140t x"], day: 2)]
  tab = open_diary(rounds, "/?screen=rounds")
  tab.click("Download a backup")
  file = tab.downloads()[0]

  phone = open_tab("/?screen=rounds", browser: "phone")
  expect phone.is_disabled("Download a backup")
  restore_from(phone, file.body)
  expect phone.is_visible("Added 2 rounds.")
  restore_from(phone, file.body)
  expect phone.is_visible("That backup has no rounds that you don't.")
  expect cells(phone, 3) == ["0 finished, 1 picked up, 8 to log", "1 finished, 8 to log"]
}

test "some other file changes nothing" {
  tab = open_diary([golf.round_of([])], "/?screen=rounds")
  restore_from(tab, each("", "[1, 2]", "shopping list").bytes)
  expect tab.has_text(css(".toast"), "That isn't a backup") and cells(tab, 1) == ["Heath"]
}

test "she can look at the sample and come back, and it stays out of her backup" {
  tab = open_diary([golf.round_of([])], "/?screen=rounds")
  tab.click("Look at the sample season")
  tab.click("Rounds")
  expect cells(tab, 1).size == 14
  tab.click("Download a backup")
  expect backup.read(tab.downloads()[0].body.utf8_lossy())
    == backup.Backup { golf_rounds: [golf.round_of([])] }
  tab.click("Back to my diary")
  expect cells(tab, 1) == ["Heath"]
}

test "a saved round that can't be read is reported, and the others still show" {
  tab = open_diary([golf.round_of([])], "/?screen=rounds")
  tab.store_file("rounds/torn", `{"id":`.bytes)
  tab.reload()
  expect tab.is_visible("1 saved round couldn't be read, and so won't be counted.")
  expect cells(tab, 1) == ["Heath"]
}

test "an old backup adds what's missing, and undoes nothing, even from the sample" {
  tab = open_diary([golf.round_of(["140t 2g in"])], "/?screen=rounds")
  tab.click("Look at the sample season")
  tab.click("Rounds")
  lost = golf.round_of(["140t x"], day: 2)
  restore_from(tab, backup.write([golf.round_of(["140t"]), lost, lost], []).bytes)
  expect tab.is_visible("Added 1 round.")
  expect cells(tab, 3) == ["0 finished, 1 picked up, 8 to log", "1 finished, 8 to log"]
}

test "a backup mends a saved round that can't be read" {
  tab = open_diary([golf.round_of([])], "/?screen=rounds")
  tab.store_file("rounds/round-2", `{"id":`.bytes)
  tab.reload()
  expect tab.count(css("main > .alert")) == 1
  restore_from(tab, backup.write([golf.round_of(["140t in"], day: 2)], []).bytes)
  tab.reload()
  expect cells(tab, 1).size == 2 and tab.count(css("main > .alert")) == 0
}

test "a restored round can be opened and logged in, whatever its id" {
  id = each("a&b=c #d", "a/b", "../é", "sample-1", "")
  tab = open_tab("/?screen=rounds")
  restore_from(tab, backup.write([Round { ..golf.round_of(["140t"]), id }], []).bytes)
  tab.reload()
  tab.click("Heath")
  log(tab, "2g in")
  tab.click("Hole 2")
  log(tab, "90t x")
  wait(1s)
  tab.reload()
  expect marks(tab) == "2 ✕"
}

test "a backup carries her plan but not her choice, and restoring it again changes nothing" {
  tab = open_plans(golf.season(), [golf.plan_from(4)])
  plan = plan_lines(tab)
  tab.click("Practice")
  tab.type("Learn from", "My last 5 rounds")
  tab.click("Rounds")
  tab.click("Download a backup")
  file = tab.downloads()[0]

  phone = open_tab("/?screen=rounds", browser: "phone")
  restore_from(phone, file.body)
  expect phone.is_visible("Added 8 rounds and 1 plan.") and cells(phone, 1).size == 8
  phone.click("Practice")
  expect phone.value("Learn from") == "everything" and usual_18(phone) == "61.0"
  phone.click("Progress")
  expect plan_lines(phone) == plan

  set_last_day(phone, "2026-06-05")
  phone.click("Rounds")
  restore_from(phone, file.body)
  expect phone.is_visible("That backup has no rounds or plans that you don't.")
  phone.visit("/?screen=progress")
  expect phone.texts(css(".dates")) == ["Jun 4, 2026 to Jun 5, 2026"]
}

test "a backup from before there were plans restores its rounds, and leaves her plans alone" {
  tab = open_plans(golf.season()[..3], [golf.plan_from(4)])
  tab.click("Rounds")
  restore_from(tab, "\{\"golf_rounds\":{json.encode(golf.season())}}".bytes)
  expect tab.is_visible("Added 5 rounds.")
  tab.visit("/?screen=progress")
  expect tab.texts(css(".plan .change")) == ["+8.00 a round, from −5.04 to +2.96"]
}

test "restoring adds just the plans that she lacks, even from the sample" {
  tab = open_plans(golf.season(), [golf.plan_from(4, last_day: 5)])
  tab.click("Rounds")
  tab.click("Look at the sample season")
  tab.click("Rounds")
  restore_from(tab, backup.write([], [4, 2, 2].map(day => golf.plan_from(day))).bytes)
  expect tab.is_visible("Added 1 plan.")
  tab.visit("/?screen=progress")
  expect tab.texts(css(".dates")) == ["Jun 4, 2026 to Jun 5, 2026", "From Jun 2, 2026"]
}

test "her plans can be backed up while she has no rounds" {
  tab = open_plans([], [golf.plan_from(4)])
  tab.click("Rounds")
  tab.click("Download a backup")
  expect backup.read(tab.downloads()[0].text())
    == backup.Backup { golf_rounds: [], practice_plans: [golf.plan_from(4)] }
}
