import test_tabs { css }
import ../helpers { open_diary }
import ../rules/helpers as golf

test "a round's gains are shared among the parts of the game" with test_tabs {
  // The figures for this hole are worked out in round_screen.tests.
  tab = open_diary([golf.round_of(["140t 15s+1 2g in"])], "/?screen=rounds&round=round-1")
  expect tab.texts(css(".area-gains strong")) == ["0.00", "0.00", "−0.21", "0.00", "+0.13", "+0.08"]
  expect tab.texts(css(".area-gains small")).join(",")
    == "0 shots,0 shots,1 shot,0 shots,1 shot,1 shot"
  expect tab.texts(css(".round-gain")) == ["0.00"]
  expect tab.attribute(css(".area-gains li:nth-child(3) .bar.loss"), "style") == "width: 5%;"
}

test "a round that's worse than her others comes to a loss" with test_tabs {
  rounds = [golf.round_of(["140t 2g in"]), golf.round_of(["140t 15s+1 2g 2g in"], day: 2)]
  expect open_diary(rounds, "/?screen=rounds&round=round-2").texts(css(".round-gain")) == ["−1.50"]
}
