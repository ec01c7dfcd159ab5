import test_tabs { css }
import ../helpers { open_diary }
import ../rules/helpers as golf

test "a round's gains are shared among the parts of the game" with test_tabs {
  // The figures for this hole are worked out in round_screen.tests.
  tab = open_diary([golf.round_of(["140t 15s+1 2g in"])], "/?screen=rounds&round=round-1")
  expect tab.texts(css(".area-gains strong")) == ["0.00", "0.00", "−0.31", "0.00", "−0.05", "+0.07"]
  expect tab.texts(css(".area-gains small")).join(",")
    == "0 shots,0 shots,1 shot,0 shots,1 shot,1 shot"
  expect tab.texts(css(".round-gain")) == ["−0.29"]
  expect tab.attribute(css(".area-gains li:nth-child(3) .bar.loss"), "style") == "width: 7%;"
}
