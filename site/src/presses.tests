// Double and held presses, which mustn't cost her a flight.
import test_tabs { BrowserTab, css, role, wait }
import ./helpers {
  Hand, altimeter, click_at, count, let_her_arrive, middle, open_page, open_touch_screen, press_at,
  resume, walk,
}

with test_tabs

const at_the_gate = "0 = 0 up − 0 down, 0 flights taken, 7 for a star"
const at_delphines = "+14 = 14 up − 0 down, 0 flights taken, 12 for a star"

fn open_window(hand: Hand, width: Int, height: Int) -> BrowserTab {
  tab = if hand == :finger { open_touch_screen() } else { open_page() }
  tab.resize(width, height)

  // A still sky is quicker to draw.
  tab.set_reduced_motion(true)
  tab
}

// The altimeter and the letter's count, once she has stopped.
fn standing(tab: BrowserTab) -> Text {
  let_her_arrive(tab)
  "{altimeter(tab)}, {count(tab)}"
}

fn press_twice(tab: BrowserTab, hand: Hand, target: Str, gap: Duration = 150ms) {
  point = middle(tab.bounding_box(target))
  press_at(tab, hand, point)
  wait(gap)
  press_at(tab, hand, point)
}

// In The Twin Courts, this is the landing east of the Tea House.
fn click_east_landing(tab: BrowserTab) {
  tab.point_at(css(".drawing"), 576.0, 360.0)
  tab.pointer_down()
  tab.pointer_up()
}

test "a double click opens the next invitation and no more, and a click a second later walks her" {
  set_time_limit(120s)
  tab = open_window(:mouse, 1280, 720)
  walk(tab, "NWNESWN")
  press_twice(tab, :mouse, "Open the next invitation", gap: each(50ms, 300ms))
  expect standing(tab) == at_delphines
  if each(true, false) { tab.reload() }
  wait(1s)
  expect standing(tab) == at_delphines
  click_east_landing(tab)
  expect standing(tab) == "+16 = 16 up − 0 down, 1 flight taken, 12 for a star"
}

test "a click walks her at once if Enter has closed the welcome" {
  set_time_limit(120s)
  tab = open_window(:mouse, 1280, 720)
  walk(tab, "NWNESWN")
  tab.press("enter")
  click_east_landing(tab)
  expect standing(tab) == "+16 = 16 up − 0 down, 1 flight taken, 12 for a star"
}

test "double clicks in the welcome begin a try and leave it, with no flights taken" {
  set_time_limit(120s)
  tab = open_window(:mouse, 1280, 720)
  walk(tab, "NSNWNESWN")
  press_twice(tab, :mouse, "Try again")
  expect standing(tab) == at_the_gate
  walk(tab, "NWNESWN")
  press_twice(tab, :mouse, css("dialog button", text: "Back to my walk"))
  expect standing(tab) == "+14 = 17 up − 3 down, 0 flights taken, 12 for a star"
}

test "a double click on Cancel or on Start over leaves her at the gate" {
  set_time_limit(120s)
  tab = open_window(:mouse, 1280, 720)
  tab.click("Find a room")
  press_twice(tab, :mouse, "Cancel")
  expect standing(tab) == at_the_gate
  walk(tab, "N")
  tab.click("Start this wing over")
  press_twice(tab, :mouse, "Start over")
  expect standing(tab) == at_the_gate
}

test "a double tap in the list of wings leaves her at the new wing's gate" {
  set_time_limit(120s)
  tab = open_window(:finger, 844, 390)
  tab.scroll_by(css("h1"), 0.0, 60.0)
  tab.tap("Wing")
  press_twice(tab, :finger, role(:option, "The Even Cloister"))
  expect standing(tab) == "0 = 0 up − 0 down, 0 flights taken, 10 for a star"
}
