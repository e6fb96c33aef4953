import test_tabs { css }
import ./helpers { is_within, open_page, resume }

with test_tabs

test "on a phone, the red sign in the largest wing can be read, and all nine are whole and apart" {
  tab = open_page()
  tab.resize(390, 800)
  resume(tab, "The Architect's Apology", "")
  expect tab.bounding_box(css(".wanted text", text: "Studio +17")).height >= 11.0
  signs = tab.bounding_boxes(css(".signboard, .medallion"))
  expect signs.size == 9
  for i, sign in signs {
    expect is_within(sign, tab.bounding_box(css(".stage")))
    expect not signs[..i].any(other => other.overlaps(sign))
  }
}
