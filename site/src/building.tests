import test_tabs { css, open_tab }

with test_tabs

test "the drawing has a tread for each step, and one more for each flight" {
  tab = open_tab("/")

  // Ten flights have 11 steps round the courtyards, and 4, 4 and 3 on the spurs.
  expect tab.count(css(".building .tread")) == 22 + 10

  // The Tea House's landing shares an edge with the first tread to its east.
  expect tab.count(css(".floor[d='M0 0L108 72L0 144L-108 72Z']")) == 1
  expect tab.count(css(".tread[d='M108 72L225 150L117 222L0 144Z']")) == 1
}
