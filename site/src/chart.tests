import test_tabs { BrowserTab, css }
import ./helpers { is_within, let_her_arrive, open_page, resume, walk }

with test_tabs

fn expect_all_in_sight(tab: BrowserTab) {
  window = tab.bounding_box(css("main"))
  line = tab.bounding_box(css(".you"))
  expect is_within(line, window) and is_within(line, tab.bounding_box(css(".chart")))
  for name in tab.bounding_boxes(css(".chart .tower")) {
    expect is_within(name, window) and name.y + name.height <= line.y
  }

  for part in tab.bounding_boxes(css(".invitation, ul:has(.circuit)")) {
    expect is_within(part, window)
  }
}

test "her line stays in sight through four invitations in The Three Bells, and five more laps" {
  set_time_limit(120s)
  tab = open_page()
  tab.resize(1400, 900)
  resume(tab, "The Three Bells", "")
  for trail in ["WWNEENESWNE", "WSWNESWNESENWSENWSWW", "EENWSEENWW", "ESWNESWNESWNEE"] {
    walk(tab, trail)
    tab.click("Open the next invitation")
    expect_all_in_sight(tab)
  }

  expect tab.texts(css(".altitude, .chart .tower")) == ["−30", "Foundry", "Rope Loft", "Carillon"]
  for _ in 0..5 {
    tab.click("−10: counterclockwise round Tenor Court")
    let_her_arrive(tab)
    expect_all_in_sight(tab)
  }

  expect tab.texts(css(".altitude")) == ["−80"]
}
