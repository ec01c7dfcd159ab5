import json
import test_tabs { BrowserTab, css, open_tab, wait }
import ./rules/gains { Strokes }
import ./rules/helpers as golf
import ./rules/plan { Plan }
import ./rules/round { Round }

// Opens the page in a browser that has these rounds saved.
pub fn open_diary(rounds: [Round], address: Str = "/") -> BrowserTab {
  tab = open_tab("/")
  for round in rounds {
    tab.store_file("rounds/{round.id}", json.encode(round).bytes)
  }

  tab.visit(address)
  tab
}

// Opens a hole of her only round, whose first holes are these, in shorthand.
pub fn open_round(lines: [Str], hole: Int = 1) -> BrowserTab {
  open_diary([golf.round_of(lines)], "/?screen=rounds&round=round-1&hole={hole}")
}

// Opens Progress in a browser that has these rounds and plans saved.
pub fn open_plans(rounds: [Round], plans: [Plan]) -> BrowserTab {
  tab = open_diary(rounds)
  for plan in plans { tab.store_file("plans/{plan.id}", json.encode(plan).bytes) }
  tab.visit("/?screen=progress")
  tab
}

pub fn saved_round(tab: BrowserTab, id: Str) -> Round? {
  json.try_decode<Round>((try tab.stored_file("rounds/{id}")).text())
}

// Starts on Practice, and ends on Progress.
pub fn start_plan(tab: BrowserTab, start: Str, area: Str? = none) {
  tab.click("Start a plan")
  if area is some(label) { tab.type("Part of the game", label) }
  tab.type("Start date", start)
  tab.click("Start")
}

// The page has to have just one plan.
pub fn set_last_day(tab: BrowserTab, day: Str) {
  tab.click(css(".plan button", showing: "last day"))
  tab.type("Last day", day)
  tab.click("Save")
}

// What the plans say, in the order that they're listed.
pub fn plan_lines(tab: BrowserTab) -> List<Text> {
  tab.texts(css(".plan :is(h3, .badge, .dates, .change, .hope, dd)"))
}

pub fn start_round(tab: BrowserTab, course: Str, holes: Str = "18") {
  tab.click("Log a round")
  tab.type("Course", course)
  tab.type("Holes", holes)
  tab.click("Start")
}

pub fn restore_from(tab: BrowserTab, bytes: [u8]) {
  tab.add_file("diary.json", "application/json", bytes)
  tab.type(css("input[type=file]"), "diary.json")
  wait(1s)
}

// The cells in one column of the screen's table, counting from 1.
pub fn cells(tab: BrowserTab, number: Int) -> List<Text> {
  tab.texts(css("tbody tr > :nth-child({number})"))
}

pub fn log(tab: BrowserTab, line: Str) {
  tab.type("Distance to the hole", line)
  tab.press("enter")
}

// The shots of the hole that's showing, such as "tee 140+1, green 2+0".
pub fn shots(tab: BrowserTab) -> Text {
  List
    .filled_by(tab.count(css(".shots > li")), position => {
      name = "shot {position + 1}"
      (surface, distance) = (tab.value("Surface of {name}"), tab.value("Distance of {name}"))
      "{surface} {distance}+{tab.value("Penalties for {name}")}"
    })
    .join(", ")
}

// The number of strokes that each of these elements ends with, such as "−0.21".
pub fn read_strokes(tab: BrowserTab, selector: Str) -> List<Strokes> {
  tab.texts(css(selector)).map(text => {
    word = (text.cut_last(' ').1 else text).replace("−", "-").replace("+", "")
    Strokes.read(word) else panic("“{text}” doesn't end with a figure")
  })
}

pub fn usual_18(tab: BrowserTab) -> Text { tab.texts(css(".stats dd"))[0] }

pub fn choose_since(tab: BrowserTab, day: Str) {
  tab.type("Learn from", "My rounds since…")
  tab.type("First day to learn from", day)
  tab.press("tab")
}

pub fn marks(tab: BrowserTab) -> Text { tab.texts(css(".mark")).join(" ").trim() }
