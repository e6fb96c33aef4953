// What has to hold of the page as a whole.
import test_tabs { css }
import ./helpers { open_page, open_window, resume, shortest_ways, shows_title, walk }
import ./plans { wings }

with test_tabs

test "no run of clicks and reloads breaks the page" {
  set_time_limit(120s)
  open_page().run_random_steps(80)
}

test "whatever has a tooltip can be reached by Tab" {
  set_time_limit(120s)
  tab = open_page()
  walk(tab, "NWNES")
  expect tab.count(css("[data-tip]")) > 0
  expect tab.count(css("[data-tip]:not(button):not([tabindex='0'])")) == 0
}

test "in a small window, every dialog opens with its title in sight" {
  set_time_limit(120s)
  (width, height) = each((320, 568), (667, 331))
  tour = shortest_ways(wings[0], 5).join("")
  tab = open_window(:mouse, width, height)
  resume(tab, wings[0].name, tour[..tour.size - 1])
  for control in [
    "See it from the side",
    "Start this wing over",
    "How to play",
    "Guest book",
    "Find a room",
  ] {
    tab.click(control)
    expect shows_title(tab)
    tab.press("escape")
  }

  walk(tab, tour[tour.size - 1..])
  expect shows_title(tab) and not tab.overflows_horizontally(css("dialog"))
}
