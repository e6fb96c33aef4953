import test_tabs { css, wait }
import ./helpers { NoLayout, open_page, walk }
import ./screen { Layout }

with test_tabs, Layout = NoLayout {}

test "the side view shows her own thread, turns by itself, and yields to the slider" {
  tab = open_page()
  walk(tab, "N" + "NESW".repeat(4))
  tab.click("See it from the side")
  expect tab.texts(css(".caption")) == ["The last 16 flights of your thread lead from +3 to −17."]
  expect tab.attribute(css(".climber"), "transform") == "translate(0 0)"
  wait(2s)
  expect tab.attribute(css(".climber"), "transform") != "translate(0 0)"
  tab.type("Turn", "180")
  wait(2s)
  expect tab.attribute(css(".climber"), "transform") == "translate(0 1488)"
}

test "before she has walked, it shows an example and says so" {
  tab = open_page()
  tab.click("See it from the side")
  expect tab.is_visible("You haven't gone far yet, so here are three laps of Fig Court.")
  tab.click("Close")
  expect tab.count(css(".model")) == 0
}
