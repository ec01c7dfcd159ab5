import test_tabs { css, open_tab }
import ./helpers { log, marks, start_round }

with test_tabs

test "the first screen sets the sample's advice against its golfer's hunch" {
  tab = open_tab("/")
  expect tab.texts(css("h1")) == ["You blame your putting. Practice your approach shots."]
  expect tab.has_text(css(".confidence"), "It holds up")
  tab.type("What do you blame?", "Approach")
  expect tab.texts(css("h1")) == ["You're right. Practice your approach shots."]
}

// This is the example in README.md.
test "a new golfer types three holes, and gets her first advice" {
  tab = open_tab("/")
  start_round(tab, "Heath")
  for line in ["380t 140f 12g given", "380t+1 140r 15r 12g 2g in", "380t 140f 15r 5g 2g in"] {
    log(tab, line)
    tab.press("enter")
  }

  expect marks(tab) == "4 6 5"

  tab.click("Practice")
  expect tab.texts(css("h1")) == ["Start here. Practice your driving."]
  expect tab.texts(css(".stats dt"))[..2] == ["Your usual 18 holes", "With 20% fewer misses"]
  expect tab.texts(css(".stats dd"))[..2] == ["90.0", "88.7"]
  expect tab.texts(css(".ranking h3"))[..3] == ["Driving", "Approach", "Short game"]
  expect tab.texts(css(".saving"))[..3] == ["0.9", "0.3", "0.1"]
  expect tab.texts(css(".confidence"))
    == ["This is only a first impression until you've logged 54 holes."]
}

test "every screen fits a phone" {
  set_time_limit(120s)
  tab = open_tab("/")
  tab.resize(360, 740)
  for address in ["practice", "progress", "situations", "rounds", "rounds&round=sample-1"] {
    tab.visit("/?screen={address}")
    expect tab.count(css("h1")) == 1 and not tab.overflows_horizontally(css("html"))
  }
}

test "clicking and typing at random never breaks the page" {
  set_time_limit(120s)
  open_tab(each("/", "/?screen=rounds&round=sample-2")).run_random_steps(60)
}

test "the screen that she's on is marked, and named in the title" {
  tab = open_tab("/")
  for name in ["Progress", "Situations", "Rounds", "Practice"] {
    tab.click(name)
    expect tab.texts(css("nav [aria-current=page]")) == [name]
    expect tab.title() == "{name} · Where My Golf Strokes Go"
  }
}

test "whatever a mouse is told by resting on something, the keyboard can be told too" {
  set_time_limit(120s)
  tab = open_tab(
    "/?screen={each("practice", "progress", "situations", "rounds", "rounds&round=sample-1")}"
  )
  if tab.is_visible(css(".hole")) { tab.click("Reopen the hole") }

  // A title is never shown for the focus, and a tip is only if its element can take it.
  expect tab.count(css("main [title], main [data-tip]:not(a, button, [tabindex])")) == 0
}
