import test_tabs { BrowserTab, css, open_tab, wait }
import ../helpers { cells, log, marks, open_round, start_round }

with test_tabs

fn choose(tab: BrowserTab, item: Str) {
  tab.click("More for this round")
  tab.click(item)
}

test "a round's course, date and length can be changed, and its shots stay" {
  tab = open_round(["140t 2g in"])
  choose(tab, "Change its details")
  expect tab.value("Course") == "Heath"
    and tab.value("Date") == "2026-03-01"
    and tab.value("Holes") == "nine"
  tab.type("Course", "Moor")
  tab.type("Date", "2025-12-31")
  tab.type("Holes", "18")
  tab.click("Save")
  expect tab.texts(css("h1")) == ["Moor"] and marks(tab) == "2"
  expect tab.is_visible("December 31, 2025 · 1 finished, 17 to log")
}

test "a round isn't cut to nine holes if that would lose one" {
  tab = open_round(List.filled(10, "140t in"[..]))
  choose(tab, "Change its details")
  tab.type("Course", "Moor")
  tab.type("Holes", "9")
  tab.click("Save")
  expect tab.is_visible("There are holes logged after the ninth.")
  tab.click("Cancel")
  expect tab.texts(css("h1")) == ["Heath"] and tab.count(css(".mark")) == 18
}

test "a deleted round comes back with Undo, even if it was her only one" {
  tab = open_round(["140t 2g in"])
  choose(tab, "Delete this round")
  expect tab.is_visible("This is a sample season.")
  tab.click("Undo")
  wait(1s)
  tab.reload()
  expect cells(tab, 3) == ["1 finished, 8 to log"]
}

test "deleting one of the sample's rounds, and undoing that, saves nothing" {
  tab = open_tab("/?screen=rounds&round=sample-3")
  choose(tab, "Delete this round")
  expect cells(tab, 1).size == 13
  tab.click("Undo")
  expect cells(tab, 1).size == 14 and tab.is_visible("This is a sample season.")
}

test "saving a round's details closes the dialog, and leaves eighteen holes as eighteen" {
  tab = open_round(List.filled(10, "x"[..]))
  choose(tab, "Change its details")
  expect tab.texts(css("dialog h2")) == ["Round details"]
    and tab.count(css("dialog [role=alert]")) == 0
  tab.click("Save")
  expect tab.count(css("dialog")) == 0 and tab.count(css(".mark")) == 18
}

test "a round is cut to nine holes when the rest are blank" {
  tab = open_tab("/")
  start_round(tab, "Heath")
  log(tab, "140t 2g in")
  choose(tab, "Change its details")
  tab.type("Holes", "9")
  tab.click("Save")
  expect tab.count(css(".mark")) == 9 and marks(tab) == "2"
}

test "canceling either dialog closes it, and changes nothing" {
  tab = open_round([])
  choose(tab, "Change its details")
  tab.type("Course", "Moor")
  tab.click("Cancel")
  expect tab.count(css("dialog")) == 0
  tab.click("Log a round")
  expect tab.texts(css("dialog h2")) == ["Log a round"] and tab.is_focused("Course")
  expect tab.value("Holes") == "eighteen"
  tab.type("Course", "Moor")
  tab.click("Cancel")
  expect tab.count(css("dialog")) == 0
  tab.click("Rounds")
  expect cells(tab, 1) == ["Heath"]
}

test "going Back with a round's details open doesn't give them to the round before" {
  tab = open_round(["140t 2g in"])
  start_round(tab, "Moor")
  choose(tab, "Change its details")
  tab.back()
  if tab.count(css("dialog")) > 0 { tab.click("Save") }
  tab.click("Rounds")
  expect cells(tab, 1) == ["Moor", "Heath"] and cells(tab, 2) == ["Mar 1, 2027", "Mar 1, 2026"]
}
