import test_tabs { BrowserTab, css, open_tab }
import ../helpers { open_diary, start_round }
import ../rules/helpers as golf

with test_tabs

// Six greens are hit, one of them with a single putt, and three are missed.
fn open_practice() -> BrowserTab {
  lines =
    ["140t 2g in"] + List.filled(5, "140t 2g 2g in"[..]) + List.filled(3, "140t 15s 2g in"[..])
  open_diary([golf.round_of(lines)])
}

// A scale of 0.842 makes the guesses 1.084, 2.683 and 3.146. From 2 feet, 9 of 14 putts went in, so
// p = (14 + 5p + 2.168) / 16, or 1.470. From the sand it's (3 + 3p + 5.367) / 5, or 2.555, and from
// the tee (9 + 6p + 3 × 2.555 + 6.293) / 11, which is her 26 strokes over 9 holes.
test "the figures match a diary that was worked out by hand" {
  tab = open_practice()

  // Fixing a fifth of the misses makes p 16.168 / 12, which saves 0.122 × 7.8 / 11 on each hole.
  // It also moves 0.6 of 11 tee shots from the sand to the green, which is 1.085 better.
  expect tab.texts(css(".ranking h3"))[..2] == ["Putting", "Approach"]
  expect tab.texts(css(".saving")) == ["1.6", "1.1", "0.0", "0.0", "0.0", "0.0"]
  expect tab.texts(css(".stats dd")) == ["52.0", "49.3", "1", "26"]
  expect tab.has_text(
    css(".best"),
    "You've missed 5 of 14, or 10.0 a round. Costliest: Green, 1–3 ft.",
  )
  expect tab.attribute(css(".ranking li:nth-child(2) .bar"), "style") == "width: 68%;"
  expect tab.is_visible("This is only a first impression until you've logged 54 holes.")
}

test "a larger gain saves more" {
  tab = open_practice()
  tab.type("Share of misses to fix", "50")
  expect tab.texts(css(".saving"))[..2] == ["3.5", "2.7"]
  expect tab.has_text(css(".lead"), "Fixing 50% of your misses there would save about 3.5 strokes")
}

test "her hunch is answered and remembered, and the sample's isn't taken for hers" {
  tab = open_practice()
  expect tab.texts(css("h1")) == ["Start here. Practice your putting."]
  tab.type("What do you blame?", "Approach")
  tab.reload()
  expect tab.texts(css("h1")) == ["You blame your approach shots. Practice your putting."]
  expect tab.has_text(css(".lead"), "The same gain in your approach shots would save 1.1.")
  expect tab.texts(css(".name:has(.badge) h3")) == ["Approach"]
}

test "the costliest situation opens on the map" {
  tab = open_practice()
  tab.click("Tee, 101–150 yd")
  expect tab.texts(css(".details h2")) == ["Tee, 101–150 yd"]
}

test "a diary with no shots gives no advice and no figures" {
  tab = open_tab("/")
  start_round(tab, "Heath")
  tab.click("Practice")
  expect tab.texts(css("h1")) == ["It's too soon to say."]
  expect tab.count(css(".stats, .ranking")) == 0
}
