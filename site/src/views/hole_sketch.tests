import test_tabs { css }
import ../helpers { open_round }
import ../rules/helpers as golf

fn distance_to_cup(spot: Point) -> F64 { (spot.x - cup.x).hypot(spot.y - cup.y) }

test "every shot is inside the sketch, and only putts are on its green" (shots: List<Shot>) {
  for position, spot in place_shots(shots) {
    expect 9.0 <= spot.x <= 291.0 and 9.0 <= spot.y <= 451.0
    expect (distance_to_cup(spot) < green_radius) == (shots[position].surface == :green)
  }
}

test "a longer shot is drawn further from the cup" {
  distances = place_shots(golf.hole_of("380t 150w 20s 30g 3g").shots).map(distance_to_cup)
  expect distances == distances.sorted().reversed()
}

test "only a finished hole's line reaches the cup" with test_tabs {
  unfinished = each("140t 2g x", "140t 2g+1 x", "140t 2g+1")
  tab = open_round(["140t+1 2g in", unfinished])
  expect tab.texts(css(".sketch .ball")) == ["1", "2"] and tab.texts(css(".penalized")) == ["1"]
  expect tab.count(css(".flight.gain[d$='150.0 100.0']")) == 1 and tab.count(css(".flight")) == 2
  tab.click("Hole 2")
  expect tab.count(css(".flight[d$='150.0 100.0']")) == 0 and tab.count(css(".flight")) == 1
}

test "only the shots that lost strokes are dashed" with test_tabs {
  // These shots gain −0.21, +0.13 and +0.08, as round_screen.tests works out.
  tab = open_round(["140t 15s+1 2g in"])
  expect tab.count(css(".flight.loss")) == 1 and tab.count(css(".flight.gain")) == 2
  expect tab.count(css(".flight.gain[d$='150.0 100.0']")) == 1
}

test "each shot is drawn on its own surface" with test_tabs {
  tab = open_round(["380t 150w 20s 3g"])
  for position, surface in ["tee", "trees", "sand", "green"] {
    expect tab.attribute(css(".sketch [data-surface={surface}]"), "transform")
      == tab.attribute(css(".sketch .ball", text: "{position + 1}"), "transform")
  }
}
