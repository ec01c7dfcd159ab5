import test_tabs { css }
import ../helpers { open_diary, open_round }
import ../rules/helpers as golf

test "a round's gains are shared among the parts of the game" with test_tabs {
  // The figures for this hole are worked out in round_screen.tests.
  tab = open_round(["140t 15s+1 2g in"])
  expect tab.texts(css(".area-gains strong")) == ["0.00", "0.00", "−0.21", "0.00", "+0.13", "+0.08"]
  expect tab.texts(css(".area-gains small")).join(",")
    == "0 shots,0 shots,1 shot,0 shots,1 shot,1 shot"
  expect tab.texts(css(".round-gain")) == ["0.00"]
  expect tab.attribute(css(".area-gains li:nth-child(3) .bar.loss"), "style") == "width: 5%;"
}

test "a round that's worse than her others comes to a loss" with test_tabs {
  rounds = [golf.round_of(["140t 2g in"]), golf.round_of(["140t 15s+1 2g 2g in"], day: 2)]
  expect open_diary(rounds, "/?screen=rounds&round=round-2").texts(css(".round-gain")) == ["−1.50"]
}

test "the longest bar fills its half, and a loss is colored as one" with test_tabs {
  rounds = [
    golf.round_of(List.filled(9, "140t 2g in"[..])),
    golf.round_of(List.filled(9, "140t 2g+2 in"[..]), day: 2),
  ]
  tab = open_diary(rounds, "/?screen=rounds&round=round-2")
  expect tab.texts(css(".area-gains li > :first-child")).join(", ")
    == "Driving 0 shots, Long game 0 shots, Approach 9 shots, Short game 0 shots, Bunkers 0 shots, Putting 9 shots"

  // She usually takes 3 on these holes, and took 4 on each of nine.
  expect tab.texts(css(".round-gain.loss")) == ["−9.00"]
  expect tab.count(css(".area-gains li:last-child strong.loss")) == 1
  expect tab.count(css(".area-gains strong.even")) == 4
  expect tab.attribute(css(".area-gains li:last-child .bar.loss"), "style") == "width: 50%;"
  expect not tab.has_text(css("main"), "On a hole that isn't finished")
}

test "the last shot of an unfinished hole is left out, and the page says so" with test_tabs {
  // With no hole finished, the guesses are 5.10 and 3.55. The drive makes the tee's
  // (1 + 3.55 + 10.2) / 3, or 4.92, so it gained 0.37.
  tab = open_round([each("380t 140f x", "380t 140f+4")] + List.filled(8, "x"[..]))
  expect tab.texts(css(".area-gains strong")) == ["+0.37", "0.00", "0.00", "0.00", "0.00", "0.00"]
  expect tab.texts(css(".round-gain.gain")) == ["+0.37"]
  expect tab.has_text(
    css("main"),
    "On a hole that isn't finished, the last shot counts only if it drew a penalty and you picked up.",
  )
}

test "a penalty that she picked up after counts in its part of the game" with test_tabs {
  // From the fairway f = (5 + f + 7.1) / 3, or 6.05, so the tee is (1 + 6.05 + 10.2) / 3, or 5.75.
  tab = open_round(["380t 140f+4 x"])
  expect tab.texts(css(".area-gains strong")) == ["−1.30", "0.00", "−5.00", "0.00", "0.00", "0.00"]
  expect tab.texts(css(".round-gain.loss")) == ["−6.30"]
}

test "a round with nothing to learn from has no gains to show" with test_tabs {
  tab = open_round(["380t x", "380t"])
  expect tab.texts(css("h1")) == ["Heath"] and tab.count(css(".area-gains")) == 0
}
