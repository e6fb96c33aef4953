import test_tabs { BrowserTab, css, open_tab, role, wait }
import ./helpers {
  altimeter, is_within, let_her_arrive, open_page, open_window, resume, seek, shortest_ways, sought,
  try_again, walk,
}
import ./plans { wings }

with test_tabs

test "the drawing has a tread for each step, and one more for each flight" {
  tab = open_tab("/")

  // Ten flights have 11 steps round the courtyards, and 4, 4 and 3 on the spurs.
  expect tab.count(css(".building .tread")) == 22 + 10

  // The Tea House's landing shares an edge with the first tread to its east.
  expect tab.count(css(".floor[d='M0 0L108 72L0 144L-108 72Z']")) == 1
  expect tab.count(css(".tread[d='M108 72L225 150L117 222L0 144Z']")) == 1
}

test "the first screen says what to do, until she does it" {
  tab = open_page()
  expect tab.is_visible("Click a landing to walk there.")
  walk(tab, "N")
  expect not tab.is_visible("Click a landing to walk there.")
}

test "she doesn't walk while the help is open" {
  tab = open_page()
  tab.click("How to play")
  tab.press("up")
  tab.click("Close")
  expect tab.is_disabled("Stop") and altimeter(tab) == "0 = 0 up − 0 down"
}

test "the sound is off until it's asked for, and she can walk with it on" {
  tab = open_page()
  expect tab.attribute(role(:button, "Musical steps"), "aria-pressed") == "false"
  tab.click("Musical steps")
  walk(tab, "N")
  expect tab.attribute(role(:button, "Musical steps"), "aria-pressed") == "true"
  expect altimeter(tab) == "+3 = 3 up − 0 down"
}

test "no run of clicks and reloads breaks the page" {
  set_time_limit(120s)
  open_page().run_random_steps(80)
}

test "the page fits, and the instruments are clear of the visitor, on screens of each shape" {
  set_time_limit(120s)
  tab = open_page()
  for (width, height) in [(360, 700), (844, 390), (1024, 768), (1440, 860)] {
    tab.resize(width, height)
    expect not tab.overflows_horizontally(css("html"))
    (her, panel) = (tab.bounding_box(css(".visitor")), tab.bounding_box(css(".instruments")))
    expect her.x > panel.x + panel.width or her.y + her.height < panel.y
  }
}

test "whatever has a tooltip can be reached by Tab" {
  tab = open_page()
  walk(tab, "NWNES")
  expect tab.count(css("[data-tip]")) > 0
  expect tab.count(css("[data-tip]:not(button):not([tabindex='0'])")) == 0
}

fn shows_title(tab: BrowserTab) -> Bool {
  is_within(tab.bounding_box(css("dialog h2")), tab.bounding_box(css("dialog")))
}

test "on a phone, the help opens at its beginning" {
  tab = open_window(:mouse, 375, 600)
  tab.click("How to play")
  expect shows_title(tab)
}

test "in a small window, every dialog opens with its title in sight" {
  set_time_limit(120s)
  (width, height) = each((320, 568), (667, 331))
  tour = shortest_ways(wings[0], 5).join("")
  tab = open_window(:mouse, width, height)
  resume(tab, wings[0].name, tour[..tour.size - 1])
  for control in [
    "See it from the side",
    "Start this wing over",
    "How to play",
    "Guest book",
    "Find a room",
  ] {
    tab.click(control)
    expect shows_title(tab)
    tab.press("escape")
  }

  walk(tab, tour[tour.size - 1..])
  expect shows_title(tab) and not tab.overflows_horizontally(css("dialog"))
}

test "the help explains each button for tries" {
  tab = open_page()
  tab.click("How to play")
  for button in ["Guest book", "Try again", "Start again", "Back to my walk", "Show me"] {
    expect tab.has_text(css("dialog"), button)
  }
}

fn press_by_keys(tab: BrowserTab, button: Str) {
  for presses in 0..=40 {
    expect presses < 40
    if tab.is_focused(button) { break }
    tab.press("tab")
  }

  tab.press("enter")
}

test "a try can be begun, shown, started again, walked and left by keyboard" {
  set_time_limit(120s)
  tab = open_page()
  resume(tab, wings[0].name, "NSNWNESWNEN")
  for button in ["Guest book", "Try again: invitation 1", "Show me"] { press_by_keys(tab, button) }
  tab.press("escape")
  let_her_arrive(tab)
  expect altimeter(tab) == "+3 = 3 up − 0 down"
  press_by_keys(tab, "Start again")
  walk(tab, "NW")
  expect altimeter(tab) == "+5 = 5 up − 0 down"
  press_by_keys(tab, "Back to my walk")
  walk(tab, "S")
  expect altimeter(tab) == "+16 = 23 up − 7 down"
}

test "on a phone, the book and a try's buttons fit, and a try brings her into sight" {
  set_time_limit(240s)
  (width, height) = each((320, 568), (667, 331))
  window = test_tabs.BoundingBox { x: 0.0, y: 0.0, width: F64(width), height: F64(height) }
  tab = open_window(:finger, width, height)
  resume(tab, wings[0].name, "NSNWNESWNEN")
  for _ in 0..2 { tab.tap("Zoom in") }
  tab.tap("Guest book")
  expect not tab.overflows_horizontally(css("dialog, dialog *:has(> table), dialog button"))
  for button in ["Try again: invitation 1", "Show me", "Start again", "Back to my walk"] {
    tab.tap(button)
    let_her_arrive(tab)
    wait(2s)
    expect not tab.overflows_horizontally(css("html, .invitation, button"))
    expect is_within(tab.bounding_box(css(".visitor")), window)
  }

  expect altimeter(tab) == "+20 = 23 up − 3 down"
}

test "no run of clicks and reloads breaks a try" {
  set_time_limit(120s)
  tab = open_page()
  resume(tab, wings[0].name, "NSNWNESWNEN")
  try_again(tab, 1)
  tab.run_random_steps(80)
}

test "the help explains each button for a room of her own" {
  tab = open_page()
  tab.click("How to play")
  for button in ["Find a room", "Directions", "Forget it"] {
    expect tab.has_text(css("dialog"), button)
  }
}

test "a room can be chosen, forgotten and found by keyboard, and keys in its form don't walk her" {
  set_time_limit(120s)
  tab = open_page()
  resume(tab, wings[0].name, "N")
  for is_forgotten in [true, false] {
    press_by_keys(tab, "Find a room")
    for key in ["down", "tab", "z", "r", "left", "up", "enter"] { tab.press(key) }
    expect tab.count(css(".problem")) == 1
    tab.type("Altitude", "6")
    tab.press("enter")
    expect sought(tab) == "Seeking Belfry +6, 3 steps above you" and tab.is_focused(css(".seeking"))
    press_by_keys(tab, if is_forgotten { "Forget it" } else { "Directions" })
    expect tab.is_focused(if is_forgotten { "Find a room" } else { "Directions" })
    expect tab.is_disabled("Stop") and altimeter(tab) == "+3 = 3 up − 0 down"
  }

  walk(tab, "NN")
  expect sought(tab) == ""

  // The button that had the focus has gone, and the keys still work.
  walk(tab, "S")
  expect altimeter(tab) == "+2 = 7 up − 5 down"
}

test "on a phone, the form and the words for her own room fit, and come into sight" {
  set_time_limit(240s)
  (width, height) = each((320, 568), (667, 331))
  window = test_tabs.BoundingBox { x: 0.0, y: 0.0, width: F64(width), height: F64(height) }
  tab = open_window(:finger, width, height)
  tab.tap("Find a room")
  tab.tap("Seek it")
  for part in tab.bounding_boxes(css("dialog :is(select, input, .problem, button)")) {
    expect is_within(part, window)
  }

  tab.type("Altitude", "-200")
  tab.tap("Seek it")
  wait(1s)
  words = tab.bounding_box(css(".seeking .words"))
  expect is_within(words, window) and not words.overlaps(tab.bounding_box(css(".stage")))
  tab.tap("Directions")
  expect tab.count(css(".directions")) == 1
  expect not tab.overflows_horizontally(css("html, .seeking, button"))
  tab.tap("Forget it")
  expect sought(tab) == "" and tab.is_disabled("Stop") and altimeter(tab) == "0 = 0 up − 0 down"
}

test "no run of clicks breaks a room of her own" {
  set_time_limit(120s)
  tab = open_page()
  resume(tab, wings[1].name, shortest_ways(wings[1], 1).join(""))
  seek(tab, "Dovecote", "-200")
  tab.click("Directions")
  tab.run_random_steps(60)
}
