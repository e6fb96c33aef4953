// Second tries, as the page shows them.
import test_tabs { BrowserTab, css, wait }
import ./hands { click_on }
import ./helpers {
  NoLayout, altimeter, asked, change_wing, count, expect_own_walk, guest_book, is_within,
  let_her_arrive, open_page, open_window, press_by_keys, resume, shortest_ways, start_over,
  try_again, walk, window_box, wings_stars,
}
import ./plans { wings }
import ./screen { BrowserLayout, Layout }

with test_tabs, Layout = NoLayout {}

// She has found Delphine in 9 flights, and gone two more toward Ferris.
fn after_a_missed_star() -> BrowserTab {
  tab = open_page()
  walk(tab, "NSNWNESWN")
  expect tab.is_visible("Try again")
  tab.click("Open the next invitation")
  walk(tab, "EN")
  tab
}

const trying_first = "Tea House +14, Trying invitation 1 again, Tea House, +14, +14"

fn has_room(tab: BrowserTab, room: Str) -> Bool {
  tab.count(css(".mark[aria-label='{room}']")) == 1
}

test "a try earns the star, a worse one doesn't lose it, and her own walk waits" {
  set_time_limit(120s)
  tab = after_a_missed_star()
  place = (tab.attribute(css(".thread"), "d"), tab.attribute(css(".visitor"), "transform"))
  try_again(tab, 1)
  expect altimeter(tab) == "0 = 0 up − 0 down" and count(tab) == "0 flights taken, 7 for a star"
  expect asked(tab) == trying_first and tab.attribute(css(".thread"), "d") == ""
  expect tab.is_focused(css(".stage")) and tab.count(css(".first-tip, dialog")) == 0
  walk(tab, "NWNESWN")
  expect tab.texts(css(".score")) == ["★ You took 7 flights, and there's no shorter way."]
  expect tab.texts(css(".doorstep .gap, .welcome button")) == ["Back to my walk"]
  if each(true, false) { tab.press("escape") } else { tab.click(css(".welcome .primary")) }
  expect_own_walk(tab)
  expect (tab.attribute(css(".thread"), "d"), tab.attribute(css(".visitor"), "transform")) == place
  expect tab.texts(css(".met:has(.star)")) == ["+14"]
  expect guest_book(tab) == ["1, Delphine the heron, Tea House +14, 7, 7, ★"]
  expect wings_stars(tab) == ["★ 1 of 1", "", "", ""]

  try_again(tab, 1)
  walk(tab, "NSNSNWNESWN")
  expect tab.texts(css(".score")) == ["You took 11 flights. The shortest way takes 7."]
  expect tab.texts(css(".welcome button")) == ["Back to my walk", "Try again"]
  tab.press("escape")
  expect guest_book(tab) == ["1, Delphine the heron, Tea House +14, 7, 7, ★"]
  tab.reload()
  expect guest_book(tab) == ["1, Delphine the heron, Tea House +14, 7, 7, ★"]
  expect_own_walk(tab)
}

test "a try calls on nobody else, survives a reload, and leaves what it found in the notebook" {
  set_time_limit(120s)
  tab = after_a_missed_star()
  try_again(tab, 1)
  walk(tab, "NNESWNESWWNEN")
  for _ in 0..2 {
    expect altimeter(tab) == "+3 = 13 up − 10 down" and tab.count(css(".welcome")) == 0
    expect count(tab) == "13 flights taken, 7 for a star" and asked(tab) == trying_first
    expect tab.texts(css(".doorstep .eyebrow, .doorstep .gap")) == ["Ferris the hare · Belfry +3"]
    tab.reload()
  }

  tab.click("Back to my walk")
  for _ in 0..2 {
    expect_own_walk(tab)
    expect tab.texts(css(".circuit strong, .circuit button:first-of-type"))
      == ["Fig Court", "+7", "Well Court", "−5", "Fig and Well Courts", "+2"]
    expect has_room(tab, "Tea House −3") and tab.texts(css(".chart .label"))[0] == "Soft rain"
    tab.reload()
  }
}

test "a try from the welcome begins with the thread as it was, and a reload closes its welcome" {
  set_time_limit(120s)
  tab = open_page()
  walk(tab, "NWNESWN")
  expect not tab.is_visible("Try again")
  tab.click("Open the next invitation")
  walk(tab, "SNSENESWNESWNN")
  expect tab.texts(css(".score")) == ["You took 14 flights. The shortest way takes 12."]
  tab.click("Try again")
  expect altimeter(tab) == "+14 = 14 up − 0 down" and tab.count(css(".welcome")) == 0
  expect asked(tab) == "Belfry +3, Trying invitation 2 again, Belfry, +3, +3"
  tab.click("Retrace all")
  let_her_arrive(tab)
  expect altimeter(tab) == "0 = 14 up − 14 down" and count(tab) == "7 flights taken, 12 for a star"
  tab.click("Start again")
  walk(tab, "SENESWNESWNN")
  expect tab.texts(css(".score")) == ["★ You took 12 flights, and there's no shorter way."]
  expect altimeter(tab) == "+3 = 18 up − 15 down"
  tab.reload()
  expect altimeter(tab) == "+3 = 20 up − 17 down" and count(tab).starts_with("0 flights taken")
  expect tab.texts(css(".invitation .eyebrow, .welcome")) == ["Invitation 3 of 5"]
}

test "another tab follows a try, which survives a change of wing until the wing is started over" {
  set_time_limit(120s)
  tabs = [after_a_missed_star(), open_page()]
  try_again(tabs[0], 1)
  walk(tabs[0], "NW")
  for _ in 0..2 {
    for tab in tabs {
      expect altimeter(tab) == "+5 = 5 up − 0 down" and asked(tab) == trying_first
      expect count(tab) == "2 flights taken, 7 for a star"
    }

    for wing in ["The Even Cloister", "The Twin Courts"] { change_wing(tabs[0], wing) }
  }

  start_over(tabs[0])
  for tab in tabs {
    expect altimeter(tab) == "0 = 0 up − 0 down" and guest_book(tab) == []
    expect asked(tab) == "Tea House +14, Invitation 1 of 5, Tea House, +14, +14"
  }
}

test "a walk that was saved before there were tries opens just as it was" {
  tab = open_page()
  resume(tab, wings[0].name, "NSNWNESWNEN")
  expect_own_walk(tab)
  expect guest_book(tab) == ["1, Delphine the heron, Tea House +14, 9, 7, "]
  expect wings_stars(tab) == ["★ 0 of 1", "", "", ""]
}

test "starting over erases a star that a try earned, even if she then walks as she did before" {
  tab = open_page()
  resume(tab, wings[0].name, "NSNWNESWN")
  try_again(tab, 1)
  walk(tab, "NWNESWN")
  tab.press("escape")
  start_over(tab)
  walk(tab, "NSNWNESWN")
  tab.reload()
  expect guest_book(tab) == ["1, Delphine the heron, Tea House +14, 9, 7, "]
}

test "in a try, the hint, the speech and the door's button lead to its host, and another replaces it" {
  tab = open_page()
  resume(tab, wings[0].name, shortest_ways(wings[0], 2).join(""))
  try_again(tab, 2)
  walk(tab, "S")
  try_again(tab, 1)
  expect asked(tab) == trying_first and count(tab) == "0 flights taken, 7 for a star"
  tab.click("Go to the door")
  let_her_arrive(tab)
  tab.click("Ask the way")
  expect tab.texts(css(".doorstep .gap, .hint")) == [
    "Right door, wrong height. Your host is 14 steps above you.",
    "Going straight to the door leaves you at 0, so you need +14. That's 2 laps clockwise round Fig Court.",
  ]
  for _ in 0..2 { tab.click("+7: clockwise round Fig Court") }
  let_her_arrive(tab)
  expect tab.is_visible("You found Delphine the heron")
}

test "no try can be begun or left while she walks" {
  tab = open_page()
  resume(tab, wings[0].name, "NSNWNESWNEN")
  try_again(tab, 1)
  for key in ["up", "left"] { tab.press(key) }
  expect tab.is_disabled("Start again") and tab.is_disabled("Back to my walk")
  tab.click("Guest book")
  expect tab.is_disabled("Try again: invitation 1")
  wait(5s)
  expect tab.is_enabled("Try again: invitation 1")
}

test "the tour's end counts a star from a try, and a try doesn't end the tour again" {
  set_time_limit(120s)
  ways = shortest_ways(wings[0], 5)
  tab = open_page()
  resume(tab, wings[0].name, "NS" + ways[..4].join(""))
  try_again(tab, 1)
  walk(tab, ways[0])
  tab.press("escape")
  walk(tab, "SN" + ways[4])
  expect tab.has_text(css(".summary"), "found 4 of 5 shortest ways")
  tab.click("Try again")
  walk(tab, ways[4])
  expect tab.texts(css(".summary, .welcome button")) == ["Back to my walk"]
  tab.press("escape")
  expect wings_stars(tab)[0] == "★ 5 of 5"
  expect tab.texts(css(".invitation .eyebrow")) == ["Invitation 6"]
}

test "a tab that missed the other's try doesn't erase its star, whatever it does next" {
  tab = open_page()
  resume(tab, wings[0].name, "NSNWNESWNEN")
  try_again(tab, 1)
  ended = `{"ended":[{"number":0,"after":11,"trail":"NWNESWN"}]}`
  newer = `{"trails":{"The Twin Courts":"NSNWNESWNEN"},"tries":{"The Twin Courts":` + ended + "}}"
  tab.store(:local, "diary", newer, is_heard: false)
  tab.click(each("Walk north", "Start again", "Back to my walk"))
  let_her_arrive(tab)
  expect_own_walk(tab)
  tab.reload()
  expect wings_stars(tab)[0] == "★ 1 of 1"
}

test "two tabs that try and steer at once end up with one visitor, and her own walk as it was" {
  (first, second) = (after_a_missed_star(), open_page())
  second.press("down")
  try_again(first, 1)
  first.press("up")
  second.press("up")
  wait(3s)
  expect altimeter(first) == "+3 = 3 up − 0 down" and altimeter(second) == altimeter(first)
  second.click("Back to my walk")
  for tab in [first, second] { expect_own_walk(tab) }
}

test "a way that she's shown earns nothing, and walking it by hand earns the star" {
  set_time_limit(120s)
  tab = open_page()
  walk(tab, "NENWSWNEESWWN")
  tab.click("Try again")
  tab.click("Show me")
  let_her_arrive(tab)
  expect altimeter(tab) == "+14 = 14 up − 0 down" and tab.count(css(".welcome")) == 0
  expect tab.has_text(css(".invitation"), "only for watching")
  expect count(tab) == "0 flights taken, 7 for a star" and tab.count(css(".doorstep .gap")) == 0
  expect guest_book(tab) == ["1, Delphine the heron, Tea House +14, 13, 7, "]
  expect ["+12", "+14", "+7"].map(it => has_room(tab, "Tea House {it}")) == [true, true, false]

  for key in ["down", "z", "r"] { tab.press(key) }
  click_on(tab, :north_of_gate)
  expect tab.is_disabled("Stop") and altimeter(tab) == "+14 = 14 up − 0 down"
  expect tab.count(css(".controls button:enabled, .circuit button:enabled")) == 0

  if each(true, false) { tab.reload() } else { tab.click("Start again") }
  expect altimeter(tab) == "0 = 0 up − 0 down" and asked(tab) == trying_first
  expect count(tab) == "0 flights taken, 7 for a star"
  expect not tab.has_text(css(".invitation"), "only for watching")
  click_on(tab, :north_of_gate)
  walk(tab, "WNESWN")
  expect tab.texts(css(".score")) == ["★ You took 7 flights, and there's no shorter way."]
  expect has_room(tab, "Tea House +7")
}

test "of two shortest ways, she's always shown the same one" {
  set_time_limit(120s)
  tour = ["WWNEENESWNE", "WSWNESWNESENWSENWSWW", "EENWSEENWW", "ESWNESWNESWNEE", "WSSWWNEESWWN"]
  tab = open_page()
  resume(tab, "The Three Bells", tour.join(""))
  try_again(tab, 5)
  for control in ["Show me", "Stop"] { tab.click(control) }
  let_her_arrive(tab)
  expect tab.texts(css(".altitude")) == ["−33"]
  tab.click("Show me")
  let_her_arrive(tab)
  expect altimeter(tab) == "−8 = 65 up − 73 down"
}

test "a lap that she's shown isn't noted" {
  tab = open_page()
  resume(tab, wings[0].name, "N" + "ENWS".repeat(3) + "ENWW" + "SEENWW".repeat(3))
  expect tab.texts(css(".medallion .rise")) == ["?", "−5"]
  try_again(tab, 1)
  tab.click("Show me")
  let_her_arrive(tab)
  expect tab.texts(css(".medallion .rise")) == ["?", "−5"] and tab.count(css(".toast")) == 0
  tab.click("Start again")
  walk(tab, "NWNES")
  expect tab.texts(css(".medallion .rise")) == ["+7", "−5"] and tab.count(css(".toast")) == 1
}

test "only Stop changes a way that she's shown, and another tab has her at the try's start" {
  set_time_limit(240s)
  (tab, other) = (after_a_missed_star(), open_page())
  try_again(tab, 1)
  walk(tab, "NNW")
  tab.click("Show me")
  expect tab.is_disabled("Show me") and tab.is_disabled("Go to the door")
  for key in ["right", "z", "r"] { tab.press(key) }
  click_on(tab, :north_of_gate)
  let_her_arrive(tab)
  expect altimeter(tab) == "+14 = 14 up − 0 down" and has_room(tab, "Tea House 0")
  expect altimeter(other) == "0 = 0 up − 0 down" and asked(other) == trying_first
  expect count(other) == "0 flights taken, 7 for a star" and other.is_enabled("Walk north")

  tab.click("Show me")
  if each(true, false) { tab.click("Stop") } else { tab.press("escape") }
  walk(tab, "W")
  expect altimeter(tab) == "+3 = 3 up − 0 down"
  tab.click("Back to my walk")
  for it in [tab, other] { expect_own_walk(it) }
  walk(tab, "S")
  expect altimeter(tab) == "+16 = 23 up − 7 down"
}

test "another tab can take her away from under a welcome or the guest book" {
  (tab, other) = (open_page(), open_page())
  resume(tab, wings[0].name, "NSNWNESW")
  walk(tab, "N")
  if each(true, false) {
    for control in ["Open the next invitation", "Guest book"] { tab.click(control) }
  }

  if each(true, false) { start_over(other) } else { change_wing(other, "The Even Cloister") }
  expect tab.count(css(".welcome, .guest-book td button")) == 0
  expect altimeter(tab) == "0 = 0 up − 0 down"
}

test "a try can be begun, shown, started again, walked and left by keyboard"
    with Layout = BrowserLayout {} {
  set_time_limit(120s)
  tab = open_page()
  resume(tab, wings[0].name, "NSNWNESWNEN")
  for button in ["Guest book", "Try again: invitation 1", "Show me"] { press_by_keys(tab, button) }
  tab.press("escape")
  let_her_arrive(tab)
  expect altimeter(tab) == "+3 = 3 up − 0 down"
  press_by_keys(tab, "Start again")
  walk(tab, "NW")
  expect altimeter(tab) == "+5 = 5 up − 0 down"
  press_by_keys(tab, "Back to my walk")
  walk(tab, "S")
  expect altimeter(tab) == "+16 = 23 up − 7 down"
}

test "on a phone, the book and a try's buttons fit, and a try brings her into sight"
    with Layout = BrowserLayout {} {
  set_time_limit(240s)
  (width, height) = each((320, 568), (667, 331))
  window = window_box(width, height)
  tab = open_window(:finger, width, height)
  resume(tab, wings[0].name, "NSNWNESWNEN")
  for _ in 0..2 { tab.tap("Zoom in") }
  tab.tap("Guest book")
  expect not tab.overflows_horizontally(css("dialog, dialog *:has(> table), dialog button"))
  for button in ["Try again: invitation 1", "Show me", "Start again", "Back to my walk"] {
    tab.tap(button)
    let_her_arrive(tab)
    wait(2s)
    expect not tab.overflows_horizontally(css("html, .invitation, button"))
    expect is_within(tab.bounding_box(css(".visitor")), window)
  }

  expect altimeter(tab) == "+20 = 23 up − 3 down"
}

test "no run of clicks and reloads breaks a try" with Layout = BrowserLayout {} {
  set_time_limit(120s)
  tab = open_page()
  resume(tab, wings[0].name, "NSNWNESWNEN")
  try_again(tab, 1)
  tab.run_random_steps(80)
}
