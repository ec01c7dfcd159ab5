import test_tabs { css, open_tab }

with test_tabs

test "the first screen sets the sample's advice against its golfer's hunch" {
  tab = open_tab("/")
  expect tab.texts(css("h1")) == ["You blame your putting. Practice your approach shots."]
  expect tab.has_text(css(".confidence"), "It holds up")
  tab.type("What do you blame?", "Approach")
  expect tab.texts(css("h1")) == ["You're right. Practice your approach shots."]
}

test "every screen fits a phone" {
  set_time_limit(120s)
  tab = open_tab("/")
  tab.resize(360, 740)
  for address in ["practice", "progress", "situations", "rounds", "rounds&round=sample-1"] {
    tab.visit("/?screen={address}")
    expect tab.count(css("h1")) == 1 and not tab.overflows_horizontally(css("html"))
  }
}

test "clicking and typing at random never breaks the page" {
  set_time_limit(120s)
  open_tab(each("/", "/?screen=rounds&round=sample-2")).run_random_steps(60)
}

test "the screen that she's on is marked, and named in the title" {
  tab = open_tab("/")
  for name in ["Progress", "Situations", "Rounds", "Practice"] {
    tab.click(name)
    expect tab.texts(css("nav [aria-current=page]")) == [name]
    expect tab.title() == "{name} · Where My Golf Strokes Go"
  }
}

test "whatever a mouse is told by resting on something, the keyboard can be told too" {
  set_time_limit(120s)
  tab = open_tab(
    "/?screen={each("practice", "progress", "situations", "rounds", "rounds&round=sample-1")}"
  )
  if tab.is_visible(css(".hole")) { tab.click("Reopen the hole") }

  // A title is never shown for the focus, and a tip is only if its element can take it.
  expect tab.count(css("main [title], main [data-tip]:not(a, button, [tabindex])")) == 0
}
