import test_tabs { css, wait }
import ./helpers { NoLayout, open_page, walk }
import ./screen { Layout }

with test_tabs, Layout = NoLayout {}

test "the side view shows her own thread, turns by itself, and yields to the slider" {
  tab = open_page()
  walk(tab, "N" + "NESW".repeat(4))
  tab.click("See it from the side")
  expect tab.texts(css(".caption")) == ["The last 16 flights of your thread lead from +3 to −17."]
  expect tab.attribute(css(".climber"), "transform") == "translate(0 0)"
  wait(2s)
  expect tab.attribute(css(".climber"), "transform") != "translate(0 0)"
  tab.type("Turn", "180")
  wait(2s)
  expect tab.attribute(css(".climber"), "transform") == "translate(0 1488)"
}

test "it turns to 70 degrees by itself, unless reduced motion is asked for" {
  set_time_limit(120s)
  (is_reduced, degrees) = each((true, "0"), (false, "70"))
  tab = open_page()
  tab.set_reduced_motion(is_reduced)
  walk(tab, "NWNES")
  tab.click("See it from the side")
  expect tab.texts(css(".caption")) == ["The last 5 flights of your thread lead from 0 to +10."]
  wait(5s)
  expect tab.value("Turn") == degrees
}

test "before she has walked, it shows an example and says so" {
  tab = open_page()
  tab.click("See it from the side")
  expect tab.is_visible("You haven't gone far yet, so here are three laps of Fig Court.")
  tab.click("Close")
  expect tab.count(css(".model")) == 0
}
