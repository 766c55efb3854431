import test_tabs { css, open_tab }

with test_tabs

test "any level can be opened" {
  tab = open_tab("/")
  expect tab.texts(css("h2")) == ["1. First Hiccup"]
  tab.click("Level 10")
  expect tab.texts(css("h2")) == ["10. Three Crowns"]
}
