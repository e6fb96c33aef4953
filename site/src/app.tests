import test_tabs { css, open_tab }

with test_tabs

test "the drawing has a tread for each step, and one more for each flight" {
  tab = open_tab("/")

  // Ten flights have 11 steps round the courtyards, and 4, 4 and 3 on the spurs.
  expect tab.count(css(".building .tread")) == 22 + 10
}
