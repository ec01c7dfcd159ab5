// An older copy of a round or a plan never replaces the one that's saved.
import test_tabs { BrowserTab, css, open_tab, wait }
import ./helpers { log, marks, open_diary, open_plans, restore_from, set_last_day }
import ./rules/backup
import ./rules/helpers as golf
import ./rules/round { Round }

with test_tabs

const four = "380t 140r 12g 2g in"
const not_saved = "Your changes couldn't be saved on this device."

fn heath(lines: [Str]) -> Round { Round { ..golf.round_of(lines), id: "heath" } }

fn oak() -> Round {
  Round { ..golf.round_of([], day: 2), id: "oak", course: "Oak" }
}

fn messages(tab: BrowserTab) -> List<Text> { tab.texts(css(".toast > :not(button)")) }

// It goes by the page's own links, since a reload would lose what's unsaved.
fn go_to(tab: BrowserTab, course: Str) {
  tab.click("Rounds")
  tab.click(course)
}

fn card(tab: BrowserTab, course: Str) -> Text {
  go_to(tab, course)
  marks(tab)
}

fn log_hole(tab: BrowserTab, number: Int, line: Str) {
  tab.click("Hole {number}")
  log(tab, line)
  wait(1s)
}

fn delete_round(tab: BrowserTab) {
  tab.click("More for this round")
  tab.click("Delete this round")
  wait(1s)
}

// A tab that couldn't save Heath's second hole. There's room again now.
fn fail_at_heath() -> BrowserTab {
  tab = open_diary([heath(["140t 15g 2g in"]), oak()], "/?screen=rounds&round=heath")
  tab.set_storage_full(true)
  log_hole(tab, 2, "140t 3g in")
  expect tab.is_visible(not_saved)
  tab.set_storage_full(false)
  tab
}

test "a tab that failed to save a round drops its changes once another has saved it" {
  set_time_limit(120s)
  (first_hole, expected) = each((2, "3 4 4 4 4 4 4 4 4"), (3, "3  4 4 4 4 4 4 4"))
  first = fail_at_heath()
  second = open_tab("/?screen=rounds&round=heath")
  for hole in first_hole..=9 { log_hole(second, hole, four) }
  expect marks(first) == expected

  // She may not look at this tab for a long time.
  wait(1h)
  go_to(first, "Oak")
  log_hole(first, 1, "140t in")
  expect messages(first) == [
    "Another tab changed the round at Heath on Mar 1, 2026, so your unsaved changes to it were dropped.",
  ]
  expect messages(second) == [] and not first.is_visible(not_saved)
  for tab in [first, second] {
    expect card(tab, "Heath") == expected and card(tab, "Oak") == "1"
    tab.reload()
    expect card(tab, "Heath") == expected and card(tab, "Oak") == "1"
  }
}

test "a change that failed is saved with the next, if no other tab has changed its round" {
  first = fail_at_heath()
  second = open_tab("/?screen=rounds&round=oak")
  is_oak_changed = each(false, true)
  if is_oak_changed { log_hole(second, 2, four) }
  go_to(first, "Oak")
  log_hole(first, 1, "140t in")
  expect messages(first) == []
  first.reload()
  expect card(first, "Heath") == "3 2"
  expect card(first, "Oak") == if is_oak_changed { "1 4" } else { "1" }
}

test "a round that another tab has deleted stays deleted, and the other changes are saved" {
  first = fail_at_heath()
  first.set_storage_full(true)
  go_to(first, "Oak")
  log_hole(first, 1, "140t in")
  first.set_storage_full(false)
  delete_round(open_tab("/?screen=rounds&round=heath"))
  expect messages(first) == [
    "Another tab deleted the round at Heath on Mar 1, 2026, so your unsaved changes to it were dropped.",
  ]

  log_hole(first, 2, four)
  first.reload()
  expect card(first, "Oak") == "1 4" and first.stored_file("rounds/heath") is none
}

test "a tab that failed to save a plan drops its changes once another has saved it" {
  first = open_plans(golf.season(), [golf.plan_from(4)])
  first.set_storage_full(true)
  set_last_day(first, "2026-06-05")
  wait(1s)
  first.set_storage_full(false)
  set_last_day(open_tab("/?screen=progress"), "2026-06-07")
  wait(1s)
  expect messages(first) == [
    "Another tab changed the putting plan from Jun 4, 2026, so your unsaved changes to it were dropped.",
  ]

  first.click("Practice")
  helpers.start_plan(first, "2026-06-02")
  wait(1s)
  first.reload()
  expect first.texts(css(".dates")) == ["Jun 4, 2026 to Jun 7, 2026", "From Jun 2, 2026"]
}

test "Undo brings a round back, unless she has restored it since" {
  tab = open_diary([heath([four, four]), oak()], "/?screen=rounds&round=heath")
  delete_round(tab)
  is_restored = each(true, false)
  if is_restored {
    restore_from(tab, backup.write([heath(List.filled(9, four[..]))], []).bytes)
  }

  tab.click("Undo")
  expect messages(tab).has("The round at Heath on Mar 1, 2026 is already in your diary.")
    == is_restored

  wait(1s)
  for _ in 0..2 {
    expect card(tab, "Heath") == if is_restored { "4 4 4 4 4 4 4 4 4" } else { "4 4" }
    if is_restored { expect tab.texts(css(".round-score strong")) == ["36"] }
    tab.reload()
  }
}

test "Undo leaves a plan that another tab has restored since" {
  first = open_plans(golf.season(), [golf.plan_from(4)])
  first.click("Delete")
  wait(1s)
  restored = backup.write([], [golf.plan_from(4, last_day: 7)])
  restore_from(open_tab("/?screen=rounds"), restored.bytes)
  first.click("Undo")
  expect messages(first).has("The putting plan from Jun 4, 2026 is already in your diary.")
  wait(1s)
  first.reload()
  expect first.texts(css(".dates")) == ["Jun 4, 2026 to Jun 7, 2026"]
}
