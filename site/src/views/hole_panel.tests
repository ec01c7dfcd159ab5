import test_tabs { css }
import ../helpers { open_round }

with test_tabs

test "a hole's total is colored as a gain or a loss, and names only the penalties that it had" {
  tab = open_round(["140t 2g in", "140t+2 2g in"])
  expect tab.texts(css(".ledger dt")) == ["You usually take", "2 shots", "Gained in all"]
  expect tab.texts(css(".ledger .gain")) == ["+1.00"]
  tab.click("Hole 2")
  expect tab.texts(css(".ledger dt"))[1] == "2 shots + 2 penalties"
  expect tab.texts(css(".ledger .loss")) == ["−1.00"]
}

test "a hole that she picked up on says whether any of its shots are learned from" {
  tab = open_round(["140t x", "140t 9g x"])
  expect tab.texts(css(".hole .alert")) == ["You picked up, so this hole has no score."]
  tab.click("Hole 2")
  expect tab.texts(css(".hole .alert")) == [
    "You picked up, so this hole has no score. The page learns from its shots, apart from the last.",
  ]
}

test "a hole that she picked up on after a penalty says how that shot is learned" {
  expect open_round([each("140t+1 x", "380t 140r+2 x")]).texts(css(".hole .alert")) == [
    "You picked up, so this hole has no score. Its last shot drew a penalty, so the page learns it as if you had to play it again.",
  ]
}

test "the way on is to the next hole that's still to log" {
  tab = open_round(["140t in", "x", "140t"])
  tab.click("On to hole 3")
  expect tab.texts(css("article h2")) == ["Hole 3"]
}

test "par is from 3 to 6, and is blank only until there's a shot to guess it from" {
  tab = open_round(["140t"])
  expect tab.texts(css(".par option")) == ["Par 3", "Par 4", "Par 5", "Par 6"]
  tab.click("Hole 2")
  expect tab.value("Par") == "" and tab.texts(css(".par option"))[0] == "Par"
}

test "the strokes on finished holes show once there's one, even with none left to log" {
  expect open_round(["140t 9g x", "140t 9g"]).texts(css(".round-score")).join("") == ""
  expect open_round(["140t+1 9g in"] + List.filled(8, "140t x"[..])).texts(css(".round-score"))
    == ["No score. 3 strokes on 1 finished hole."]
}

test "a hole in one is one stroke" {
  expect open_round(["140t in"]).texts(css(".round-score"))
    == ["No score. 1 stroke on 1 finished hole."]
}
