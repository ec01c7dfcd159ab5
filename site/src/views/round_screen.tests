import test_tabs { BrowserTab, css, open_tab, wait }
import ../helpers { log, marks, open_diary, open_round, restore_from, shots, start_round, usual_18 }
import ../rules/helpers as golf

with test_tabs

fn open_new_round() -> BrowserTab {
  tab = open_tab("/")
  start_round(tab, "Heath", holes: "9")
  tab
}

test "a hole is logged shot by shot, and its figures add up" {
  tab = open_new_round()
  expect tab.is_focused("Distance to the hole") and tab.is_disabled("It went in")
  log(tab, "140")
  tab.click("Sand")
  log(tab, "15+1")
  tab.click("Green")
  log(tab, "2")
  expect marks(tab) == "…"
  tab.click("It went in")

  // Each situation has one shot and a guess that counts twice, and a scale of 1.136 makes those
  // 1.114, 3.272 and 3.897. From 2 feet that's (1 + 2.227) / 3, or 1.08. From the sand it's
  // (2 + 1.076 + 6.544) / 3, or 3.21, and from the tee (1 + 3.207 + 7.793) / 3, which is her 4.
  expect tab.texts(css(".gained")) == ["−0.21", "+0.13", "+0.08"]
  expect tab.texts(css(".ledger dd")) == ["4.00", "4", "0.00"]
  expect tab.is_visible("3 shots + 1 penalty")
  expect marks(tab) == "4"
}

test "a hole is set against what she usually takes on holes like it" {
  tab = open_round(["140t 2g in", "140t 2g in", "140t+1 15s 2g 2g in"])
  expect tab.texts(css(".ledger dd")) == ["3.00", "2", "+1.00"]
  expect tab.texts(css(".round-gain")) == ["0.00"]
  tab.click("Hole 3")
  expect tab.texts(css(".ledger dd")) == ["3.00", "5", "−2.00"]
}

test "a whole round can be typed without the mouse, and outlasts a reload" {
  set_time_limit(120s)
  tab = open_new_round()
  for hole in 1..=9 {
    expect tab.texts(css("article h2")) == ["Hole {hole}"]
      and tab.is_focused("Distance to the hole")
    log(tab, if hole == 4 { "150t 8g in" } else { "380t 140r 12g 3g 1g in" })
    if hole < 9 { tab.press("enter") }
  }

  wait(1s)
  tab.reload()
  expect marks(tab) == "5 5 5 2 5 5 5 5 5"
  expect tab.texts(css(".round-score")) == ["42 +7"]
  expect tab.count(css("[data-shape=ring]")) == 1 and tab.count(css("[data-shape=box]")) == 8
  expect tab.texts(css("article h2")) == ["Hole 9"]
}

test "a hole that she picks up on has no score, until she reopens it and finishes" {
  tab = open_round(["150t 8g in"], hole: 2)
  log(tab, "380t 200w")
  tab.click("I picked up")
  expect marks(tab) == "2 ✕" and tab.count(css(".ledger")) == 0
  expect tab.texts(css(".gained"))[1] == "–"
  expect tab.texts(css(".round-score")) == ["No score. 2 strokes on 1 finished hole."]
  tab.click("Reopen the hole")
  log(tab, "20g in")
  expect marks(tab) == "2 3" and tab.count(css(".ledger")) == 1
}

test "a distance that's still in the field isn't lost when the hole ends" {
  tab = open_new_round()
  log(tab, "140")
  tab.type("Distance to the hole", "oops")
  tab.click("It went in")
  expect marks(tab) == "…"
  tab.type("Distance to the hole", "6")
  tab.click("It went in")
  expect marks(tab) == "2"
}

test "a line with a mistake logs nothing, and stays to be corrected" {
  tab = open_new_round()
  log(tab, "380t 14q 3g in")
  expect tab.has_text(css("form [role=alert]"), "“14q” isn't a shot.")
  expect tab.value("Distance to the hole") == "380t 14q 3g in" and marks(tab) == ""
  log(tab, "")
  expect tab.texts(css("form [role=alert]")) == ["Type how far it was to the hole."]
}

test "what's typed for one hole doesn't follow her to another" {
  tab = open_new_round()
  tab.click("Sand")
  tab.type("Distance to the hole", "38")
  tab.click("Hole 5")
  expect tab.value("Distance to the hole") == "" and tab.attribute("Tee", "aria-pressed") == "true"
}

test "what's typed is gone once she has left the hole, or another tab has ended it" {
  tab = open_round(["140t 15g"])
  tab.type("Distance to the hole", "8g")
  if each(true, false) {
    tab.click("Hole 2")
    tab.click("Hole 1")
  } else {
    open_tab(tab.address()).click("I picked up")
    wait(1s)
    tab.click("Reopen the hole")
  }

  expect tab.value("Distance to the hole") == ""
  expect give_putts(tab) == "Finished hole 1 with a given putt."
}

test "what's typed stays while another tab changes the round" {
  tab = open_round(["140t 15g"])
  tab.type("Distance to the hole", "8g")
  log(open_tab("/?screen=rounds&round=round-1&hole=2"), "140t in")
  wait(1s)
  expect marks(tab) == "… 1" and tab.value("Distance to the hole") == "8g"
}

test "an address that's out of date still shows something useful" {
  tab = open_round([], hole: 40)
  expect tab.texts(css("article h2")) == ["Hole 9"]
  tab.visit("/?screen=rounds&round=gone")
  expect tab.is_visible("That round isn't here")
}

test "two tabs take turns on one hole without losing a shot" {
  first = open_round([])
  second = open_tab("/?screen=rounds&round=round-1")
  second.type("Distance to the hole", "12g")
  log(first, "140t")
  wait(1s)
  second.click("It went in")
  wait(1s)
  expect marks(first) == "2" and marks(second) == "2"
}

test "at a course that she has played, the pars and the holes' lengths are offered again" {
  tab = open_round(["420t 9g in"])
  tab.type("Par", "Par 5")
  start_round(tab, "heath")
  expect tab.value("Par") == "5"
  expect tab.attribute("Distance to the hole", "placeholder") == "420, as last time"
  tab.click("Add shot")
  expect tab.value("Distance of shot 1") == "420"
  tab.click("Add shot")
  expect tab.is_visible("Type how far it was to the hole.") and tab.count(css(".shots li")) == 1
}

test "picking up never finishes a hole, whatever is left in the field" {
  tab = open_new_round()
  tab.type("Distance to the hole", "140 in")
  tab.click("I picked up")
  expect marks(tab) == "" and tab.count(css("form [role=alert]")) == 1
  tab.type("Distance to the hole", "140")
  tab.double_click("I picked up")
  expect marks(tab) == "✕"
}

test "the card rings a birdie, and boxes a bogey once and anything worse twice" {
  lines = ["140t 2g in", "140t 9g 2g in", "140t+1 9g 2g in", "140t+2 9g 2g in", "140t x"]
  tab = open_round(lines)
  shapes = [1, 2, 3, 4, 5].map(
    hole => tab.attribute(css("[aria-label='Hole {hole}'] .mark"), "data-shape") else ""
  )
  expect shapes.join(" ") == "ring none box boxes none"
}

// Returns the message.
fn give_putts(tab: BrowserTab) -> Text {
  wait(11s)  // Any earlier message has gone by then.
  tab.click("More for this round")
  tab.click("Give the last putts")
  tab.texts(css(".toast > :not(button)")).join("")
}

const none_to_give = "There were no open holes with a last shot on the green."

test "Give the last putts finishes her round, and choosing it again changes nothing" {
  lines = List.filled(6, "140t 15g 2g in"[..]) + ["140t 15g", "140t 15g", "140t 15g 5g"]
  tab = open_round(lines, hole: 9)
  for message in ["Finished holes 7, 8 and 9 with given putts.", none_to_give] {
    expect give_putts(tab) == message
    expect marks(tab) == "3 3 3 3 3 3 3 3 4" and tab.texts(css(".round-score")) == ["28 +1"]
    expect shots(tab) == "tee 140+0, green 15+0, green 5+0, green 2+0"
  }

  tab.click("Practice")
  expect usual_18(tab) == "56.0"
}

test "Give the last putts leaves other holes and rounds alone, through a reload and a backup" {
  set_time_limit(120s)
  round = golf.round_of(["140t 15g in", "140t 15g", "140t 30r", "140t 15g 10r"])
  tab = open_diary([round, golf.round_of(["140t 15g"], day: 2)], "/?screen=rounds&round=round-1")
  expect give_putts(tab) == "Finished hole 2 with a given putt."
  expect marks(tab) == "2 3 … …"
  tab.click("Rounds")
  tab.click("Download a backup")
  phone = open_tab("/?screen=rounds", browser: "phone")
  restore_from(phone, tab.downloads()[0].body)

  for browser in [tab, phone] {
    browser.visit("/?screen=rounds&round=round-1&hole=2")
    expect marks(browser) == "2 3 … …" and shots(browser) == "tee 140+0, green 15+0, green 2+0"
    expect browser.texts(css(".round-score")) == ["No score. 5 strokes on 2 finished holes."]
    browser.visit("/?screen=rounds&round=round-2")
    expect marks(browser) == "…" and shots(browser) == "tee 140+0, green 15+0"
  }
}

test "Give the last putts leaves a hole that she picked up on, until she reopens it" {
  tab = open_round(["140t 15g x", "140t 15g", "140t 30r x"])
  note = "A hole that you picked up on has to be reopened first."
  expect give_putts(tab) == "Finished hole 2 with a given putt. {note}"
  expect give_putts(tab) == "{none_to_give} {note}"
  expect marks(tab) == "✕ 3 ✕" and shots(tab) == "tee 140+0, green 15+0"
  tab.click("Reopen the hole")
  expect give_putts(tab) == "Finished hole 1 with a given putt." and marks(tab) == "3 3 ✕"
}

const left_open = "Hole 1 is still open, since you haven't entered what you typed there."

test "Give the last putts leaves the hole that she's typing on, and keeps her typing" {
  tab = open_round(["140t 15g", "140t 15g"])
  tab.type("Distance to the hole", "8g 4g in")
  expect give_putts(tab) == "Finished hole 2 with a given putt. {left_open}"
  expect marks(tab) == "… 3" and tab.value("Distance to the hole") == "8g 4g in"
  expect give_putts(tab) == left_open
  tab.press_in("Distance to the hole", "enter")
  expect marks(tab) == "4 3"
}

test "Give the last putts says what it finished, and both of its reasons for leaving a hole" {
  tab = open_round(["140t 15g", "140t 15g", "140t 15g x", "140t 30r 4g"], hole: 2)
  tab.type("Distance to the hole", "4")
  expect give_putts(tab)
    == "Finished holes 1 and 4 with given putts. Hole 2 is still open, since you haven't entered what you typed there. A hole that you picked up on has to be reopened first."
  expect marks(tab) == "3 … ✕ 4" and tab.value("Distance to the hole") == "4"
}

test "spaces alone don't keep a hole from its given putt" {
  tab = open_round(["140t 15g", "140t 15g"])
  tab.type("Distance to the hole", "   ")
  expect give_putts(tab) == "Finished holes 1 and 2 with given putts." and marks(tab) == "3 3"
}

type Aside = give_putts | par | correction | insert | remove | surface | details | same_hole

fn step_aside(tab: BrowserTab, aside: Aside) {
  match aside {
    :give_putts => _ = give_putts(tab)
    :par => tab.type("Par", "Par 5")
    :correction => {
      tab.type("Distance of shot 1", "150")
      tab.press("enter")
    }
    :insert | :remove => {
      tab.click("More for shot 1")
      tab.click(if aside == :insert { "Insert a shot before it" } else { "Remove this shot" })
    }
    :surface => tab.click("Sand")
    :details => {
      begin(tab, :details)
      tab.click("Save")
    }
    :same_hole => tab.click("Hole 2")
  }
}

test "whatever else she does on the round, the hole that she's typing on waits for her" {
  set_time_limit(120s)
  (logged, typed) = each(("140t 15g", "8"), ("140t 15g", " oops"), ("140t 30r", "5g x"))
  tab = open_round(["140t 15g", logged], hole: 2)
  tab.type("Distance to the hole", typed)
  for aside in Aside.all {
    step_aside(tab, aside)
    expect marks(tab) == "3 …" and tab.value("Distance to the hole") == typed
  }
}

test "a hole is held open only while her typing is in its field, and named only if that mattered" {
  set_time_limit(120s)
  tab = open_round(["140t 15g", "140t 30r"])
  tab.type("Distance to the hole", "8g")
  match each(0..4) {
    0 => tab.type("Distance to the hole", "")
    1 => tab.press("enter")
    2 => {
      tab.click("Rounds")
      tab.back()
    }
    else => {
      tab.click("Hole 2")
      tab.type("Distance to the hole", "8g")
    }
  }

  expect give_putts(tab) == "Finished hole 1 with a given putt."
}

test "two tabs that both give the last putts add only one to a hole" {
  first = open_round(["140t 15g"])
  second = open_tab("/?screen=rounds&round=round-1")
  for tab in [first, second] { tab.click("More for this round") }
  for tab in [first, second] { tab.click("Give the last putts") }
  wait(1s)
  expect marks(first) == "3" and marks(second) == "3"
}

test "on a phone, the message for a whole round of given putts is in full view" {
  set_time_limit(120s)
  tab = open_round(List.filled(18, "140t 15g"[..]))
  tab.resize(390, 740)
  expect give_putts(tab)
    == "Finished holes 1, 2, 3, 4, 5, 6, 7, 8, 9, 10, 11, 12, 13, 14, 15, 16, 17 and 18 with given putts."
  wait(1s)
  box = tab.bounding_box(css(".toast"))
  expect box.x >= 0.0
    and box.x + box.width <= 390.0
    and box.y >= 0.0
    and box.y + box.height <= 740.0
  expect not tab.overflows_horizontally(css("html"))
}

type Unfinished = line | mistake | surface | correction | shot_menu | round_menu | details

fn begin(tab: BrowserTab, work: Unfinished) {
  match work {
    :line => tab.type("Distance to the hole", "9g in")
    :mistake => log(tab, "14q")
    :surface => tab.click("Sand")
    :correction => tab.type("Distance of shot 1", "150")
    :shot_menu => tab.click("More for shot 1")
    :round_menu => tab.click("More for this round")
    :details => {
      tab.click("More for this round")
      tab.click("Change its details")
    }
  }
}

test "whatever she leaves unfinished on one round, the next looks as if it were freshly opened" {
  set_time_limit(120s)
  tab = open_round(["140t"])
  start_round(tab, "Moor")
  log(tab, "140t")
  is_forward = each(false, true)
  if is_forward { tab.back() }
  begin(tab, Unfinished.all[each(0..Unfinished.all.size)])
  if is_forward { tab.forward() } else { tab.back() }
  wait(1s)
  expect tab.screen() == open_tab(tab.address()).screen()
}
