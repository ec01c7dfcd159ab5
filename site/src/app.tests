import test_tabs { css, open_tab }

with test_tabs

test "the first screen sets the sample's advice against its golfer's hunch" {
  tab = open_tab("/")
  expect tab.texts(css("h1")) == ["You blame your putting. Practice your approach shots."]
  tab.type("What do you blame?", "Approach")
  expect tab.texts(css("h1")) == ["You're right. Practice your approach shots."]
}
