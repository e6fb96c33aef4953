import test_tabs { role }
import ./helpers { altimeter, open_page, walk }

with test_tabs

test "the sound is off until it's asked for, and she can walk with it on" {
  tab = open_page()
  expect tab.attribute(role(:button, "Musical steps"), "aria-pressed") == "false"
  tab.click("Musical steps")
  walk(tab, "N")
  expect tab.attribute(role(:button, "Musical steps"), "aria-pressed") == "true"
  expect altimeter(tab) == "+3 = 3 up − 0 down"
}
