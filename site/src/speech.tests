// Closing what a resident says and the first tip, and pressing on whatever lies over the drawing.
// Double and held presses are in presses.tests.
import test_tabs { css, wait }
import ./hands { Hand, middle, press_at, put_a_landing_at }
import ./helpers {
  altimeter, change_wing, let_her_arrive, open_page, open_still_window, open_window, press_by_keys,
  resume, speakers, start_over, walk,
}

with test_tabs

const lionel = "Lionel the hare · Tea House +7"

test "the first screen says what to do, until she does it" {
  tab = open_page()
  expect tab.is_visible("Click a landing to walk there.")
  walk(tab, "N")
  expect not tab.is_visible("Click a landing to walk there.")
}

test "a tap on Lionel's speech closes it, and doesn't cost her the star" {
  set_time_limit(120s)
  tab = open_window(:finger, 667, 331)
  walk(tab, "NWN")
  expect speakers(tab) == [lionel]
  press_at(tab, :finger, middle(tab.bounding_box(css(".doorstep"))))
  let_her_arrive(tab)
  expect altimeter(tab) == "+7 = 7 up − 0 down"
  expect speakers(tab) == []
  walk(tab, "ESWN")
  expect tab.is_visible("You found Delphine the heron") and altimeter(tab) == "+14 = 14 up − 0 down"
  expect tab.texts(css(".score")) == ["★ You took 7 flights, and there's no shorter way."]
}

test "Escape or its button closes the speech until she next stops, and the arrows still walk" {
  set_time_limit(120s)
  tab = open_window(:mouse, 1400, 900)
  walk(tab, "NWN")
  tab.press("escape")
  expect speakers(tab) == []
  walk(tab, "SN")
  expect altimeter(tab) == "+7 = 9 up − 2 down" and speakers(tab) == [lionel]
  press_by_keys(tab, "Close the speech", most_tabs: 20)
  expect speakers(tab) == []
  walk(tab, "S")
  expect altimeter(tab) == "+5 = 9 up − 4 down"
}

test "Escape on the way to a door closes nothing, and a reload brings back a closed speech" {
  tab = open_page()
  walk(tab, "NW")
  tab.press("up")
  wait(300ms)
  expect tab.is_enabled("Stop")
  tab.press("escape")
  let_her_arrive(tab)
  expect speakers(tab) == [lionel]
  tab.click("Close the speech")
  expect speakers(tab) == []
  tab.reload()
  expect speakers(tab) == [lionel] and altimeter(tab) == "+7 = 7 up − 0 down"
}

test "a tap closes the first tip, and a tap on the altimeter doesn't reach the landing behind it" {
  set_time_limit(120s)
  tab = open_window(:finger, 390, 664)
  press_at(tab, :finger, middle(tab.bounding_box(css(".first-tip"))))
  expect tab.is_disabled("Stop") and altimeter(tab) == "0 = 0 up − 0 down"
  expect tab.count(css(".first-tip")) == 0

  // The drawing can't be dragged far enough for the altimeter's middle.
  box = tab.bounding_box(css(".altimeter"))
  point = (box.x + box.width - 10.0, box.y + 10.0)
  put_a_landing_at(tab, point)
  press_at(tab, :finger, point)
  expect tab.is_disabled("Stop") and altimeter(tab) == "0 = 0 up − 0 down"
}

test "no tap or click on a panel moves her, at its middle or its edges, whatever is behind it" {
  set_time_limit(240s)
  (hand, width, height) =
    each((Hand.finger, 667, 331), (Hand.finger, 375, 553), (Hand.mouse, 1400, 900))
  tab = open_still_window(hand, width, height)
  panels = css(".instruments > :not(.controls), .speech > *")
  var slips = List<Text>()
  for trail in ["", "NWN"] {
    resume(tab, "The Twin Courts", trail)
    wait(1s)
    (reading, saved) = (altimeter(tab), tab.stored(:local, "diary"))
    boxes = tab.bounding_boxes(panels)
    expect boxes.size == 2
    for number, box in boxes {
      (x, y) = middle(box)
      (dx, dy) = (box.width / 2.0 - 2.0, box.height / 2.0 - 2.0)
      for point in [(x, y), (x - dx, y), (x + dx, y), (x, y - dy), (x - dx / 2.0, y + dy)] {
        resume(tab, "The Twin Courts", trail)
        tab.click("Zoom in")
        put_a_landing_at(tab, point)
        press_at(tab, hand, point)
        let_her_arrive(tab)
        if altimeter(tab) != reading or tab.stored(:local, "diary") != saved {
          slips.push("{point.0.round()}, {point.1.round()} after \"{trail}\"")
        } else {
          // The altimeter comes first. It closes nothing, and the other panel closes itself.
          expect tab.count(panels) == 2 - number
        }
      }
    }
  }

  expect slips == []
}

test "a closed tip stays closed in another wing and after starting over, until a reload" {
  tab = open_page()
  tab.click("Close the tip")
  walk(tab, "N")
  expect altimeter(tab) == "+3 = 3 up − 0 down"
  start_over(tab)
  expect tab.count(css(".first-tip")) == 0
  change_wing(tab, "The Even Cloister")
  expect tab.count(css(".first-tip")) == 0
  tab.reload()
  expect tab.count(css(".first-tip")) == 1
}

test "closing a speech doesn't close the tip that a new wing would show" {
  tab = open_page()
  walk(tab, "NW")
  tab.press("escape")
  walk(tab, "N")
  tab.press("escape")
  change_wing(tab, "The Even Cloister")
  expect tab.count(css(".first-tip")) == 1
}

test "Escape closes a dialog or the list first, and then the speech, and the arrows walk" {
  tab = open_page()
  walk(tab, "NWN")
  tab.click(each("How to play", "See it from the side", "Start this wing over", "Wing"))
  tab.press("escape")
  expect speakers(tab) == [lionel]
  tab.press("escape")
  expect speakers(tab) == []
  walk(tab, "S")
  expect altimeter(tab) == "+5 = 7 up − 2 down"
}

test "each tab closes its own speech, and has it again when the other walks her to a door" {
  (first, second) = (open_page(), open_page())
  walk(first, "NWN")
  first.press("escape")
  expect speakers(first) == [] and speakers(second) == [lionel]
  walk(second, "SN")
  expect speakers(first) == [lionel]
}
