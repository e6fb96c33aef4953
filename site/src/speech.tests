// Closing what a resident says and the first tip, and pressing on whatever lies over the drawing.
import test_tabs { BoundingBox, BrowserTab, css, wait }
import ./helpers { altimeter, let_her_arrive, open_page, open_touch_screen, resume, walk }

with test_tabs

const lionel = "Lionel the hare · Tea House +7"

fn speakers(tab: BrowserTab) -> List<Text> { tab.texts(css(".doorstep .eyebrow")) }

fn middle(box: BoundingBox) -> (F64, F64) { (box.x + box.width / 2.0, box.y + box.height / 2.0) }

// This touches a point of the window, whatever is there.
fn tap_at(tab: BrowserTab, point: (F64, F64)) {
  tab.finger_down(css(".stage"), point.0, point.1)
  tab.finger_up()
}

fn click_at(tab: BrowserTab, point: (F64, F64)) {
  tab.point_at(css(".stage"), point.0, point.1)
  tab.pointer_down()
  tab.pointer_up()
}

test "a tap on Lionel's speech closes it, and doesn't cost her the star" {
  set_time_limit(120s)
  tab = open_touch_screen()
  tab.resize(667, 331)
  walk(tab, "NWN")
  expect speakers(tab) == [lionel]
  tap_at(tab, middle(tab.bounding_box(css(".doorstep"))))
  let_her_arrive(tab)
  expect altimeter(tab) == "+7 = 7 up − 0 down"
  expect speakers(tab) == []
  walk(tab, "ESWN")
  expect tab.is_visible("You found Delphine the heron") and altimeter(tab) == "+14 = 14 up − 0 down"
  expect tab.texts(css(".score")) == ["★ You took 7 flights, and there's no shorter way."]
}

test "Escape or its button closes the speech until she next stops, and the arrows still walk" {
  set_time_limit(120s)
  tab = open_page()
  tab.resize(1400, 900)
  walk(tab, "NWN")
  tab.press("escape")
  expect speakers(tab) == []
  walk(tab, "SN")
  expect altimeter(tab) == "+7 = 9 up − 2 down" and speakers(tab) == [lionel]
  for presses in 0..=20 {
    expect presses < 20
    if tab.is_focused("Close the speech") { break }
    tab.press("tab")
  }

  tab.press("enter")
  expect speakers(tab) == []
  walk(tab, "S")
  expect altimeter(tab) == "+5 = 9 up − 4 down"
}

test "Escape on the way to a door closes nothing, and a reload brings back a closed speech" {
  tab = open_page()
  walk(tab, "NW")
  tab.press("up")
  wait(300ms)
  expect tab.is_enabled("Stop")
  tab.press("escape")
  let_her_arrive(tab)
  expect speakers(tab) == [lionel]
  tab.click("Close the speech")
  expect speakers(tab) == []
  tab.reload()
  expect speakers(tab) == [lionel] and altimeter(tab) == "+7 = 7 up − 0 down"
}

test "a tap closes the first tip, and a tap on the altimeter doesn't reach the landing behind it" {
  set_time_limit(120s)
  tab = open_touch_screen()
  tab.resize(390, 664)
  tap_at(tab, middle(tab.bounding_box(css(".first-tip"))))
  expect tab.is_disabled("Stop") and altimeter(tab) == "0 = 0 up − 0 down"
  expect tab.count(css(".first-tip")) == 0

  from = middle(tab.bounding_boxes(css(".inlay"))[0])
  to = middle(tab.bounding_box(css(".altimeter")))
  tab.finger_down(css(".stage"), from.0, from.1)
  tab.finger_move(css(".stage"), to.0, to.1)
  tab.finger_up()
  landing = tab.bounding_boxes(css(".inlay"))[0]
  expect landing.overlaps(tab.bounding_box(css(".altimeter")))
  expect not landing.overlaps(tab.bounding_box(css(".visitor")))
  tap_at(tab, middle(landing))
  expect tab.is_disabled("Stop") and altimeter(tab) == "0 = 0 up − 0 down"
}

// Drags the farthest landing, which no panel hides, to this point of the window.
fn put_a_landing_at(tab: BrowserTab, point: (F64, F64)) {
  (x, y) = middle(tab.bounding_boxes(css(".inlay"))[0])
  tab.point_at(css(".stage"), x, y)
  tab.pointer_down()
  tab.point_at(css(".stage"), point.0, point.1)
  tab.pointer_up()
}

test "no tap or click on a panel moves her, at its middle or its edges, whatever is behind it" {
  set_time_limit(240s)
  (width, height, is_touch) = each((667, 331, true), (375, 553, true), (1400, 900, false))
  tab = if is_touch { open_touch_screen() } else { open_page() }
  tab.resize(width, height)
  panels = css(".instruments > :not(.controls), .speech > *")
  var slips = List<Text>()
  for trail in ["", "NWN"] {
    resume(tab, "The Twin Courts", trail)
    wait(1s)
    (reading, saved) = (altimeter(tab), tab.stored(:local, "diary"))
    boxes = tab.bounding_boxes(panels)
    expect boxes.size == 2
    for box in boxes {
      (x, y) = middle(box)
      (dx, dy) = (box.width / 2.0 - 2.0, box.height / 2.0 - 2.0)
      for point in [(x, y), (x - dx, y), (x + dx, y), (x, y - dy), (x - dx / 2.0, y + dy)] {
        resume(tab, "The Twin Courts", trail)
        wait(1s)
        put_a_landing_at(tab, point)
        if is_touch { tap_at(tab, point) } else { click_at(tab, point) }
        let_her_arrive(tab)
        if altimeter(tab) != reading or tab.stored(:local, "diary") != saved {
          slips.push("{point.0.round()}, {point.1.round()} after \"{trail}\"")
        }
      }
    }
  }

  expect slips == []
}
