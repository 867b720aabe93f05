import test_tabs { css, open_tab }

test "the map fills its frame with sea" with test_tabs {
  tab = open_tab("/")
  water = tab.color_at(css("#map"), 5.0, 5.0)
  expect water.a == 255 and water.b > water.r
}
