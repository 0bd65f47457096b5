import test_tabs { css, open_tab }

with test_tabs

test "the first morning shows the purse, the goal and an empty oven's curve" {
  tab = open_tab("/")
  expect tab.texts(css(".purse .coins")) == ["70"]
  expect tab.texts(css(".goal strong")) == ["0 of 600"]
  expect tab.texts(css("[aria-current=date]")) == ["Spring"]
  points = tab.attribute(css(".curve"), "points") else ""
  expect points.starts_with("0,330 0,330 1,318 1,318 2,306") and points.ends_with(" 48,72")
  expect tab.count(css(".landmark")) == 4
}
