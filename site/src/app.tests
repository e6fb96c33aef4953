import test_tabs { BrowserTab, css, open_tab, role }
import ./helpers { altimeter, is_within, open_page, resume, shortest_ways, walk }
import ./plans { wings }

with test_tabs

test "the drawing has a tread for each step, and one more for each flight" {
  tab = open_tab("/")

  // Ten flights have 11 steps round the courtyards, and 4, 4 and 3 on the spurs.
  expect tab.count(css(".building .tread")) == 22 + 10

  // The Tea House's landing shares an edge with the first tread to its east.
  expect tab.count(css(".floor[d='M0 0L108 72L0 144L-108 72Z']")) == 1
  expect tab.count(css(".tread[d='M108 72L225 150L117 222L0 144Z']")) == 1
}

test "the first screen says what to do, until she does it" {
  tab = open_page()
  expect tab.is_visible("Click a landing to walk there.")
  walk(tab, "N")
  expect not tab.is_visible("Click a landing to walk there.")
}

test "she doesn't walk while the help is open" {
  tab = open_page()
  tab.click("How to play")
  tab.press("up")
  tab.click("Close")
  expect tab.is_disabled("Stop") and altimeter(tab) == "0 = 0 up − 0 down"
}

test "the sound is off until it's asked for, and she can walk with it on" {
  tab = open_page()
  expect tab.attribute(role(:button, "Musical steps"), "aria-pressed") == "false"
  tab.click("Musical steps")
  walk(tab, "N")
  expect tab.attribute(role(:button, "Musical steps"), "aria-pressed") == "true"
  expect altimeter(tab) == "+3 = 3 up − 0 down"
}

test "no run of clicks and reloads breaks the page" {
  set_time_limit(120s)
  open_page().run_random_steps(80)
}

test "the page fits, and the instruments are clear of the visitor, on screens of each shape" {
  set_time_limit(120s)
  tab = open_page()
  for (width, height) in [(360, 700), (844, 390), (1024, 768), (1440, 860)] {
    tab.resize(width, height)
    expect not tab.overflows_horizontally(css("html"))
    (her, panel) = (tab.bounding_box(css(".visitor")), tab.bounding_box(css(".instruments")))
    expect her.x > panel.x + panel.width or her.y + her.height < panel.y
  }
}

test "whatever has a tooltip can be reached by Tab" {
  tab = open_page()
  walk(tab, "NWNES")
  expect tab.count(css("[data-tip]")) > 0
  expect tab.count(css("[data-tip]:not(button):not([tabindex='0'])")) == 0
}

fn shows_title(tab: BrowserTab) -> Bool {
  is_within(tab.bounding_box(css("dialog h2")), tab.bounding_box(css("dialog")))
}

test "on a phone, the help opens at its beginning" {
  tab = open_page()
  tab.resize(375, 600)
  tab.click("How to play")
  expect shows_title(tab)
}

test "in a small window, every dialog opens with its title in sight" {
  set_time_limit(120s)
  (width, height) = each((320, 568), (667, 331))
  tour = shortest_ways(wings[0], 5).join("")
  tab = open_page()
  tab.resize(width, height)
  resume(tab, wings[0].name, tour[..tour.size - 1])
  for control in ["See it from the side", "Start this wing over", "How to play"] {
    tab.click(control)
    expect shows_title(tab)
    tab.press("escape")
  }

  walk(tab, tour[tour.size - 1..])
  expect shows_title(tab)
}
