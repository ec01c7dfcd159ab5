import test_tabs { BrowserTab, css }
import ../helpers { log, marks, open_diary }
import ../rules/helpers as golf

with test_tabs

fn open_blank_hole() -> BrowserTab {
  open_diary([golf.round_of([])], "/?screen=rounds&round=round-1")
}

fn prompt(tab: BrowserTab) -> Text { tab.texts(css(".shot-form h3, .entry span")).join(" ") }

test "the form counts her shots, and asks for feet only on the green" {
  tab = open_blank_hole()
  expect prompt(tab) == "Where did shot 1 start? yd"
  log(tab, "140")
  expect prompt(tab) == "Where did shot 2 start? ft"
  tab.click("Sand")
  expect prompt(tab) == "Where did shot 2 start? yd" and tab.is_focused("Distance to the hole")

  // Her choice is for one shot.
  log(tab, "15")
  expect tab.value("Surface of shot 2") == "sand" and prompt(tab) == "Where did shot 3 start? ft"
}

test "a mistake is explained until she types again" {
  tab = open_blank_hole()
  (line, message) = each(
    ("1000", "A distance has to be from 1 to 999."),
    ("140 x 9g", "“in” has to follow a shot, and nothing can follow “in” or “x”."),
  )
  log(tab, line)
  expect tab.texts(css("form [role=alert]")) == [message]
  tab.type("Distance to the hole", "1")
  expect tab.count(css("form [role=alert]")) == 0
}

test "a comma between digits is refused, and her line stays to be corrected" {
  tab = open_blank_hole()
  line = each("140t 15g 2,5g in", "380,140")
  log(tab, line)
  expect marks(tab) == "" and tab.count(css(".shots li")) == 0
  expect tab.value("Distance to the hole") == line
  expect tab.texts(css("form [role=alert]"))
    == ["A comma can't go between digits. Use whole numbers, with spaces between shots."]
}

test "a comma between digits is refused when a button ends the hole too" {
  tab = open_blank_hole()
  log(tab, "140t")
  tab.type("Distance to the hole", "2,5")
  tab.click(each("It went in", "I picked up"))
  expect marks(tab) == "…" and tab.count(css(".shots li")) == 1
  expect tab.value("Distance to the hole") == "2,5"
  expect tab.has_text(css("form [role=alert]"), "Use whole numbers")
}

test "any other comma separates shots" {
  tab = open_blank_hole()
  log(tab, "380t,140f, 12g in")
  expect marks(tab) == "3" and tab.count(css(".shots li")) == 3
}

test "she can pick up before any shot, or with one still in the field" {
  tab = open_blank_hole()
  tab.click("I picked up")
  tab.click("Hole 2")
  tab.type("Distance to the hole", "140+1")
  tab.click("I picked up")
  expect marks(tab) == "✕ ✕" and tab.value("Penalties for shot 1") == "1"
}

test "last time's length is offered only for a first shot from the tee" {
  rounds = [golf.round_of(["420t 9g in"]), golf.round_of([], day: 2)]
  tab = open_diary(rounds, "/?screen=rounds&round=round-2")
  tab.click("Rough")
  expect tab.attribute("Distance to the hole", "placeholder") == "Distance to the hole"
  log(tab, "400")
  tab.click("Tee")
  expect tab.attribute("Distance to the hole", "placeholder") == "Distance to the hole"
}
