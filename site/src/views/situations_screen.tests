import test_tabs { BrowserTab, css }
import ../helpers { open_diary }
import ../rules/helpers as golf

with test_tabs

fn open_map() -> BrowserTab {
  round = golf.round_of(["140t 2g in", "140t 2g in", "140t+1 15s x", "140t x"])
  open_diary([round], "/?screen=situations")
}

test "the map has each situation that she has been in, with its strokes" {
  // The two finished holes set a scale of 5/13, which makes the guesses 1.038, 1.769 and 1.981.
  // From 2 feet it's (2 + 2.077) / 4. The sand has only its guess. From the tee, three shots with a
  // penalty led to those, so it's (4 + 2.038 + 1.769 + 3.962) / 5.
  expect open_map().texts(css(".map button")).map(text => text.replace(" ", ""))
    == ["2.35", "1.77", "1–3ft1.02"]
}

test "a situation lists and draws where its shots ended, without the one that she picked up after" {
  tab = open_map()
  expect tab.texts(css(".usual")) == ["2.35 strokes to finish, from 3 shots"]
  expect tab.texts(css(".place")) == ["Green, 1–3 ft", "Sand, 1–20 yd 1 penalty"]
  expect tab.texts(css(".share")) == ["2 of 3", "1 of 3"]
  expect tab.texts(css(".left")) == ["1.02", "1.77"]
  expect tab.count(css(".route")) == 2 and tab.count(css(".reached")) == 2
  expect tab.attribute(css(".route[d^='M396.0 419.0'][d$='302.0 92.0']"), "stroke-width") == "15.7"
  expect tab.attribute(css(".route[d$='324.0 278.0']"), "stroke-width") == "8.3"
}

test "she can follow a shot to the hole, or choose a situation on the map" {
  tab = open_map()
  tab.click("Go on to Green, 1–3 ft")
  expect tab.texts(css(".place")) == ["In the hole"]
  tab.click("Sand, 1–20 yd")
  expect tab.texts(css(".usual")) == ["1.77 strokes to finish, from 0 shots"]
  expect tab.count(css(".route")) == 0
}

test "a diary with no shots has nothing to map" {
  expect open_diary([golf.round_of([])], "/?screen=situations&from=900")
    .is_visible("Nothing to map yet")
}
