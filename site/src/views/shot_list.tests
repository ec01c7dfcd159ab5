import test_tabs { css, wait }
import ../helpers { marks, open_round, shots }

with test_tabs

test "a shot is corrected in place, and a penalty changes the score" {
  tab = open_round(["380t 140f 12g in"])
  tab.type("Surface of shot 2", "Sand")
  tab.type("Distance of shot 2", "95")
  tab.press("enter")
  tab.type("Penalties for shot 1", "+2")
  expect shots(tab) == "tee 380+2, sand 95+0, green 12+0"
  expect marks(tab) == "5" and tab.is_visible("3 shots + 2 penalties")
}

test "a distance that makes no sense isn't kept" {
  tab = open_round(["380t 140f 12g in"])
  tab.type("Distance of shot 2", each("0", "", "far", "1400", "2,5"))
  tab.click("Hole 2")
  tab.click("Hole 1")
  expect shots(tab) == "tee 380+0, fairway 140+0, green 12+0"
}

test "a forgotten shot is inserted, and removing the one that went in reopens the hole" {
  tab = open_round(["380t 140f+1 12g in"])
  tab.click("More for shot 2")
  tab.click("Insert a shot before it")
  expect shots(tab) == "tee 380+0, fairway 140+0, fairway 140+1, green 12+0"
  expect marks(tab) == "5"
  tab.click("More for shot 4")
  tab.click("Remove this shot")
  expect shots(tab) == "tee 380+0, fairway 140+0, fairway 140+1"
  expect marks(tab) == "…"
}

test "the par that she chooses changes the card, and not the score" {
  tab = open_round(["420t 140f 12g 2g in"])
  expect tab.value("Par") == "4" and tab.count(css("[data-shape=ring]")) == 0
  tab.type("Par", "Par 5")
  expect marks(tab) == "4" and tab.count(css("[data-shape=ring]")) == 1
}

test "a corrected surface and distance are saved, and not only left in their fields" {
  tab = open_round(["380t 140f+1 12g in"])
  tab.type("Surface of shot 2", "Sand")
  tab.type("Distance of shot 2", "95")
  tab.press("enter")
  tab.type("Penalties for shot 3", "+4")
  wait(1s)
  tab.reload()
  expect shots(tab) == "tee 380+0, sand 95+1, green 12+4" and marks(tab) == "8"
}

test "each row has its number, its unit, and the color of its penalty and its gain" {
  // The gains on this hole are worked out in round_screen.tests.
  tab = open_round(["140t 15s+1 2g in"])
  expect tab.texts(css(".shot-number")) == ["1", "2", "3"]
  expect tab.texts(css(".shots .input span")) == ["yd", "yd", "ft"]
  expect tab.texts(css(".gained.loss")) == ["−0.21"]
  expect tab.texts(css(".gained.gain")) == ["+0.13", "+0.08"]
  expect tab.attribute(css("select.loss"), "aria-label") == "Penalties for shot 2"
  expect tab.texts(css("select.loss option")) == ["–", "+1", "+2", "+3", "+4"]
  expect tab.count(css(".headings")) == 1
  tab.click("Hole 2")
  expect tab.count(css(".headings")) == 0
}

test "correcting a hole that she picked up on never finishes it" {
  tab = open_round(["380t 140f 12g x"])
  tab.type("Surface of shot 2", "Sand")
  for item in ["Insert a shot before it", "Remove this shot", "Remove this shot"] {
    tab.click("More for shot 3")
    tab.click(item)
    expect marks(tab) == "✕"
  }

  expect shots(tab) == "tee 380+0, sand 140+0"
}
