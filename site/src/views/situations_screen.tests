import test_tabs { BrowserTab, css }
import ../helpers { open_diary }
import ../rules/helpers as golf

with test_tabs

fn open_map() -> BrowserTab {
  round = golf.round_of(["140t 2g in", "140t 2g in", "140t+1 15s x", "140t x"])
  open_diary([round], "/?screen=situations")
}

test "the map has each situation that she has been in, with its strokes" {
  // The two finished holes set a scale of 5/13, which makes the guesses 1.038, 1.769 and 1.981.
  // From 2 feet it's (2 + 2.077) / 4. The sand has only its guess. From the tee, three shots with a
  // penalty led to those, so it's (4 + 2.038 + 1.769 + 3.962) / 5.
  expect open_map().texts(css(".map button")).map(text => text.replace(" ", ""))
    == ["2.35", "1.77", "1–3ft1.02"]
}

test "a situation lists and draws where its shots ended, without the one that she picked up after" {
  tab = open_map()
  expect tab.texts(css(".usual")) == ["2.35 strokes to finish, from 3 shots"]
  expect tab.texts(css(".place")) == ["Green, 1–3 ft", "Sand, 1–20 yd 1 penalty"]
  expect tab.texts(css(".share")) == ["2 of 3", "1 of 3"]
  expect tab.texts(css(".left")) == ["1.02", "1.77"]
  expect tab.count(css(".route")) == 2 and tab.count(css(".reached")) == 2
  expect tab.attribute(css(".route[d^='M396.0 419.0'][d$='302.0 92.0']"), "stroke-width") == "15.7"
  expect tab.attribute(css(".route[d$='324.0 278.0']"), "stroke-width") == "8.3"
}

test "she can follow a shot to the hole, or choose a situation on the map" {
  tab = open_map()
  tab.click("Go on to Green, 1–3 ft")
  expect tab.texts(css(".place")) == ["In the hole"]
  tab.click("Sand, 1–20 yd")
  expect tab.texts(css(".usual")) == ["1.77 strokes to finish, from 0 shots"]
  expect tab.count(css(".route")) == 0
}

test "a diary with no shots has nothing to map" {
  expect open_diary([golf.round_of([])], "/?screen=situations&from=900")
    .is_visible("Nothing to map yet")
}

test "a figure sits in its surface's lane and its distance's row, and the chosen one is marked" {
  tab = open_map()
  expect tab.texts(css(".lane")) == ["Trees", "Rough", "Fairway", "Sand", "Tee"]
  expect tab.attribute(css(".lane[data-surface=tee]"), "x") == "396"
  expect tab.attribute(css(".band", text: "101–150 yd"), "y") == "423"

  // That's 396 of the map's 440 across, and 419 of its 740 down.
  tee = css(".map [aria-pressed=true]")
  expect (tab.attribute(tee, "style") else "").starts_with("left: 90%; top: 56.62")
  expect tab.attribute(tee, "aria-label") == "Tee, 101–150 yd"
  expect tab.attribute(tee, "aria-description") == "2.35 strokes"
  expect tab.attribute(css(".leads li:first-child .bar"), "style") == "width: 66%;"
  expect tab.texts(css(".place .loss")) == ["1 penalty"]
}

test "a figure from under ten shots comes with a warning" {
  (holes, is_warned) = each((1, true), (9, true), (10, false))
  tab = open_diary([golf.round_of(List.filled(holes, "140t in"[..]))], "/?screen=situations")
  expect tab.has_text(css(".details"), "That's too few to be sure.") == is_warned
  expect tab.texts(css(".share")) == ["{holes} of {holes}"]
}

test "with no misses to mend, the map opens where she has played the most shots" {
  tab = open_diary([golf.round_of(["140t 2g in", "90t 2g in"])], "/?screen=situations")
  expect tab.texts(css(".details h2")) == ["Green, 1–3 ft"]
}

test "a putt that she picked up after never shows as going in" {
  tab = open_diary([golf.round_of(["140t 2g x", "140t 2g"])], "/?screen=situations")
  tab.click("Green, 1–3 ft")
  expect tab.texts(css(".usual")) == ["1.10 strokes to finish, from 0 shots"]
  expect tab.count(css(".leads, .details .headings, .route")) == 0
}
