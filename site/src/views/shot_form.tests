import random
import test_tabs { BrowserTab, css, open_tab }
import ../helpers { log, marks, open_diary, open_round, shots, start_round, usual_18 }
import ../rules/helpers as golf

with test_tabs

const out_of_order =
  "“in” or “given” has to follow a shot, and nothing can follow “in”, “given” or “x”."

fn prompt(tab: BrowserTab) -> Text { tab.texts(css(".shot-form h3, .entry span")).join(" ") }

test "the form counts her shots, and asks for feet only on the green" {
  tab = open_round([])
  expect prompt(tab) == "Where did shot 1 start? yd"
  log(tab, "140")
  expect prompt(tab) == "Where did shot 2 start? ft"
  tab.click("Sand")
  expect prompt(tab) == "Where did shot 2 start? yd" and tab.is_focused("Distance to the hole")

  // Her choice is for one shot.
  log(tab, "15")
  expect tab.value("Surface of shot 2") == "sand" and prompt(tab) == "Where did shot 3 start? ft"
}

test "a mistake is explained until she types again" {
  tab = open_round([])
  (line, message) =
    each(("1000", "A distance has to be from 1 to 999."), ("140 x 9g", out_of_order))
  log(tab, line)
  expect tab.texts(css("form [role=alert]")) == [message]
  tab.type("Distance to the hole", "1")
  expect tab.count(css("form [role=alert]")) == 0
}

test "a comma between digits is refused, and her line stays to be corrected" {
  tab = open_round([])
  line = each("140t 15g 2,5g in", "380,140")
  log(tab, line)
  expect marks(tab) == "" and tab.count(css(".shots li")) == 0
  expect tab.value("Distance to the hole") == line
  expect tab.texts(css("form [role=alert]"))
    == ["A comma can't go between digits. Use whole numbers, with spaces between shots."]
}

test "a comma between digits is refused when a button ends the hole too" {
  tab = open_round([])
  log(tab, "140t")
  tab.type("Distance to the hole", "2,5")
  tab.click(each("It went in", "Next putt given", "I picked up"))
  expect marks(tab) == "…" and tab.count(css(".shots li")) == 1
  expect tab.value("Distance to the hole") == "2,5"
  expect tab.has_text(css("form [role=alert]"), "Use whole numbers")
}

test "any other comma separates shots" {
  tab = open_round([])
  log(tab, "380t,140f, 12g in")
  expect marks(tab) == "3" and tab.count(css(".shots li")) == 3
}

test "she can pick up before any shot, or with one still in the field" {
  tab = open_round([])
  tab.click("I picked up")
  tab.click("Hole 2")
  tab.type("Distance to the hole", "140+1")
  tab.click("I picked up")
  expect marks(tab) == "✕ ✕" and tab.value("Penalties for shot 1") == "1"
}

test "a line that ends in given adds a putt from 2 feet, and finishes the hole" {
  tab = open_tab("/")
  start_round(tab, "Heath")
  expect tab.texts(css(".shot-form code")).has("given")
  log(tab, each("380t 140r 12g given", "380T 140R 12G GIVEN", "380t 140r 12g 2g in"))
  expect shots(tab) == "tee 380+0, rough 140+0, green 12+0, green 2+0" and marks(tab) == "4"
  expect tab.texts(css(".gained")) == ["+0.06", "+0.10", "−0.21", "+0.05"]
  tab.click("Practice")
  expect usual_18(tab) == "72.0"
}

test "a line with given out of its place says why, and logs nothing" {
  tab = open_round([])
  for line in ["given", "140t given 2g", "140t given in", "140t given given", "140t 15g in given"] {
    log(tab, line)
    expect tab.texts(css("form [role=alert]")) == [out_of_order]
    expect marks(tab) == "" and shots(tab) == "" and tab.value("Distance to the hole") == line
  }
}

test "Next putt given finishes the hole, after any shot that's still in the field" {
  tab = open_round([])
  log(tab, "140t 20r")
  tab.click("Next putt given")
  expect shots(tab) == "tee 140+0, rough 20+0, green 2+0" and marks(tab) == "3"

  tab.click("On to hole 2")
  log(tab, "140t")
  tab.click("Green")
  tab.type("Distance to the hole", "15")
  tab.click("Next putt given")
  expect shots(tab) == "tee 140+0, green 15+0, green 2+0" and marks(tab) == "3 3"
}

test "Next putt given needs a shot, and can't follow a line that has ended the hole" {
  tab = open_round([])
  expect tab.is_disabled("Next putt given")
  for line in ["140t 15g in", "140t 15g x", "140t given", ","] {
    tab.type("Distance to the hole", line)
    tab.click("Next putt given")
    expect tab.texts(css("form [role=alert]")) == [out_of_order]
    expect marks(tab) == "" and shots(tab) == "" and tab.value("Distance to the hole") == line
  }
}

test "a double click on Next putt given adds one putt" {
  tab = open_round([])
  log(tab, "140t")
  tab.double_click("Next putt given")
  expect marks(tab) == "2"
}

test "a given putt can be corrected or removed like any other shot" {
  tab = open_round([])
  log(tab, "380t+1 380t 140f 12g given")
  expect tab.is_visible("5 shots + 1 penalty") and marks(tab) == "6"
  tab.type("Distance of shot 5", "3")
  tab.press("tab")
  expect shots(tab) == "tee 380+1, tee 380+0, fairway 140+0, green 12+0, green 3+0"
  expect marks(tab) == "6"
  tab.click("More for shot 5")
  tab.click("Remove this shot")
  expect shots(tab) == "tee 380+1, tee 380+0, fairway 140+0, green 12+0"
  expect marks(tab) == "…" and prompt(tab) == "Where did shot 5 start? ft"
}

test "last time's length is offered only for a first shot from the tee" {
  rounds = [golf.round_of(["420t 9g in"]), golf.round_of([], day: 2)]
  tab = open_diary(rounds, "/?screen=rounds&round=round-2")
  tab.click("Rough")
  expect tab.attribute("Distance to the hole", "placeholder") == "Distance to the hole"
  log(tab, "400")
  tab.click("Tee")
  expect tab.attribute("Distance to the hole", "placeholder") == "Distance to the hole"
}

// The controls for the next shot that are off the window, or behind one of its bars.
fn hidden_controls(tab: BrowserTab) -> List<Text> {
  (top_bar, bottom_bar) = (tab.bounding_box(css(".shell > header")), tab.bounding_box(css("nav")))
  controls = [
    css(".surfaces"),
    "Distance to the hole",
    "Add shot",
    "It went in",
    "Next putt given",
    "I picked up",
  ]
  controls.filter(control => {
    box = tab.bounding_box(control)
    box.y < top_bar.y + top_bar.height or box.y + box.height > bottom_bar.y
  })
}

test "on a phone, the controls are in full view after each shot" {
  tab = open_tab("/")
  tab.resize(390, 740)
  start_round(tab, "Heath")
  for distance in ["380", "200", "90", "20", "6", "2"] {
    tab.type("Distance to the hole", distance)
    tab.click("Add shot")
    expect hidden_controls(tab) == [] and not tab.overflows_horizontally(css("html"))
  }
}

type Entry = tapped | entered | three_at_once | from_sand | mistyped | on_next_hole

test "on any phone, whatever she enters leaves the controls in full view" {
  set_time_limit(120s)
  tab = open_tab("/")
  (width, height) = each((390, 740), (320, 568), (740, 390))
  tab.resize(width, height)
  start_round(tab, "Heath")

  // A run in Chromium is slow, so each phone gets one long run with every kind of entry in it.
  var entries = Entry.all.flat_map(entry => List.filled(4, entry)), rng = random.new(width)
  rng.shuffle(edit entries)
  for entry in entries {
    match entry {
      :tapped => {
        tab.type("Distance to the hole", "200")
        tab.click("Add shot")
      }
      :entered => log(tab, "90")
      :three_at_once => log(tab, "380t 140r+1 12g")
      :from_sand => {
        tab.click("Sand")
        log(tab, "15")
      }
      :mistyped => log(tab, "14q")
      :on_next_hole => {
        log(tab, "2g in")
        tab.press("enter")
        log(tab, "380")
      }
    }

    expect hidden_controls(tab) == []
  }
}
