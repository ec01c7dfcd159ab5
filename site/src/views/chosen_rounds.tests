import test_tabs { BrowserTab, css }
import ../helpers { cells, choose_since, open_diary, usual_18 }
import ../rules/helpers as golf

with test_tabs

const tee = ".map [aria-label='Tee, 101–150 yd']"

fn open_last_5() -> BrowserTab {
  tab = open_diary(golf.season())
  tab.type("Learn from", "My last 5 rounds")
  tab
}

test "all her rounds say putting, and the last five say approach shots" {
  tab = open_diary(golf.season())
  expect tab.texts(css("h1")) == ["Start here. Practice your putting."]
  expect tab.has_text(css(".confidence"), "a close call") and usual_18(tab) == "61.0"
  expect not tab.has_text(css("main"), "of your 8 rounds")

  tab.type("Learn from", "My last 5 rounds")
  expect tab.texts(css("h1")) == ["Start here. Practice your approach shots."]
  expect tab.texts(css(".ranking h3"))[..2] == ["Approach", "Putting"]
  expect tab.texts(css(".saving"))[..2] == ["0.6", "0.2"]
  expect tab.has_text(css(".confidence"), "It holds up") and usual_18(tab) == "58.0"
  expect tab.texts(css(".chosen")) == ["That's 5 of your 8 rounds."]
  expect tab.texts(css(".stats dd"))[2] == "5 of 8"

  choose_since(tab, "2026-06-03")
  expect tab.texts(css(".chosen")) == ["That's 6 of your 8 rounds."] and usual_18(tab) == "59.3"
}

test "the map goes by the choice, which can be made there too" {
  tab = open_diary(golf.season(), "/?screen=situations")
  expect tab.texts(css(tee)) == ["3.39"]
  tab.type("Learn from", "My last 5 rounds")
  expect tab.texts(css(tee)) == ["3.22"]
  expect tab.texts(css(".chosen")) == ["That's 5 of your 8 rounds."]
}

test "each number of last rounds is that many, and shows as chosen after a reload" {
  tab = open_diary(List.filled_by(21, index => golf.june_round(["140t 2g in"], index + 1)))
  for count in [5, 10, 20] {
    tab.type("Learn from", "My last {count} rounds")
    tab.reload()
    expect tab.value("Learn from") == "last_{count}"
    expect tab.texts(css(".chosen")) == ["That's {count} of your 21 rounds."]
  }

  choose_since(tab, "2026-06-20")
  tab.reload()
  expect tab.value("First day to learn from") == "2026-06-20"
  expect tab.texts(css(".chosen")) == ["That's 2 of your 21 rounds."]
}

test "Progress ignores the choice, and says so" {
  tab = open_diary(golf.season(), "/?screen=progress")
  charts = tab.texts(css(".trends"))
  expect tab.texts(css(".change"))[5] == "+6.00 a round, from −3.04 to +2.96"

  for day in ["", "2026-06-03", "2026-07-01"] {
    tab.click("Practice")
    if day.is_empty() { tab.type("Learn from", "My last 5 rounds") } else { choose_since(tab, day) }
    tab.click("Progress")
    expect tab.texts(css(".trends")) == charts
    expect tab.has_text(css("main"), "Progress and your plans ignore your choice of rounds")
  }
}

test "a round that's left out keeps its score, and its gains go by the chosen rounds" {
  tab = open_last_5()
  tab.click("Rounds")
  expect cells(tab, 6).join(" ") == "58 58 58 58 58 66 66 66"

  tab.visit("/?screen=rounds&round=round-1")
  expect tab.texts(css(".shots .gained")) == ["+0.17", "−0.81", "−0.14", "0.00"]
  expect tab.texts(css(".ledger dd")) == ["3.22", "4", "−0.78"]
  expect tab.texts(css(".chosen")) == ["Gains go by 5 of your 8 rounds."]

  tab.click("Learn from all my rounds")
  expect tab.texts(css(".ledger dd")) == ["3.39", "4", "−0.61"] and tab.count(css(".chosen")) == 0
}

test "starting an empty round pushes none out of the last five" {
  tab = open_last_5()
  tab.click("Log a round")
  tab.type("Course", "Heath")
  tab.type("Date", "2026-06-09")
  tab.click("Start")
  tab.click("Practice")
  expect usual_18(tab) == "58.0" and tab.texts(css(".chosen")) == ["That's 5 of your 9 rounds."]
}

test "a choice that leaves nothing says so and offers all rounds, and the sample stays away" {
  tab = open_diary(golf.season())
  choose_since(tab, "2026-07-01")
  expect tab.texts(css("h1")) == ["There's nothing to learn from."]
  expect tab.count(css(".stats, .ranking, .sample-notice")) == 0
  tab.click("Rounds")
  expect cells(tab, 1) == List.filled(8, "Heath")

  tab.visit("/?screen={each("practice", "situations", "rounds&round=round-1")}")
  expect tab.has_text(css("main"), "nothing to learn from")
  tab.click("Learn from all my rounds")
  expect not tab.has_text(css("main"), "nothing to learn from")
  tab.click("Practice")
  expect usual_18(tab) == "61.0"
}

test "with nothing to learn from, a hole's gains still add up, against the starting guesses" {
  tab = open_diary(golf.season())
  choose_since(tab, "2026-07-01")
  tab.visit("/?screen=rounds&round=round-1")

  // The guesses are 3.55, 2.00, 1.50 and 1.10.
  expect tab.texts(css(".shots .gained")) == ["+0.55", "−0.50", "−0.60", "+0.10"]
  expect tab.texts(css(".ledger dd")) == ["3.55", "4", "−0.45"]
}

test "Practice doesn't tell her to log what she has only left out" {
  tab = open_diary([golf.june_round(["380t 15s 2g in"], 1)] + golf.season()[6..])
  choose_since(tab, "2026-06-07")
  expect tab.is_visible("This is only a first impression until the chosen rounds have 54 holes.")
  expect tab.texts(css(".evidence")).count(it => it == "The chosen rounds have none of these.") == 3
}

// Every figure on the screens that go by the choice.
fn figures(tab: BrowserTab) -> List<Text> {
  tab.visit("/")
  var found = tab.texts(css("h1, .lead, .stats dd, .saving, .evidence a"))
  _ = found.remove(4)  // The count of rounds.
  found.push(tab.texts(css(".confidence"))[0].cut(':').0)
  tab.visit("/?screen=situations")
  found.extend(tab.texts(css(".map button, .details")))
  tab.visit("/?screen=rounds&round=round-8")
  found + tab.texts(css(".gained, .ledger, .area-gains"))
}

test "the chosen rounds give just the figures that a diary of only those does" {
  tab = open_diary(golf.season())
  choose_since(tab, "2026-06-03")
  from_choice = figures(tab)

  tab.store_file("rounds/round-1", none)
  tab.store_file("rounds/round-2", none)
  tab.visit("/")
  tab.type("Learn from", "All my rounds")
  expect figures(tab) == from_choice
}

test "the sample's choice and hers stay apart, and only hers is saved" {
  tab = open_last_5()
  tab.click("Rounds")
  tab.click("Look at the sample season")
  expect tab.value("Learn from") == "everything"
  tab.type("Learn from", "My last 10 rounds")
  expect tab.texts(css(".chosen")) == ["That's 10 of your 14 rounds."]
  tab.click("Back to my diary")
  expect tab.value("Learn from") == "last_5"

  tab.reload()
  expect tab.value("Learn from") == "last_5"
  tab.click("Rounds")
  tab.click("Look at the sample season")
  expect tab.value("Learn from") == "everything"
}
