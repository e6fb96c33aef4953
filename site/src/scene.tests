import random
import test_tabs { BrowserTab, css, wait }
import ./diary
import ./hands { click_on, gate_box, middle, point_to, press_at }
import ./helpers {
  altimeter, camera, change_wing, count, is_within, let_her_arrive, open_page, open_window, resume,
  walk,
}
import ./plans { wings }

with test_tabs

fn drag_by(tab: BrowserTab, across: F64) {
  point_to(tab, :north_of_gate)
  tab.pointer_down()
  point_to(tab, :north_of_gate, across: across)
  tab.pointer_up()
}

test "clicking a tower walks to its door, and clicking the sky does nothing" {
  tab = open_page()
  click_on(tab, :sky)
  expect tab.is_disabled("Stop")
  click_on(tab, :belfry)
  let_her_arrive(tab)
  expect altimeter(tab) == "+6 = 7 up − 1 down"
}

test "a second click changes her mind at the next landing" {
  tab = open_page()
  click_on(tab, :belfry)
  click_on(tab, :gate)
  let_her_arrive(tab)
  expect altimeter(tab) == "0 = 3 up − 3 down"
}

test "a drag pans without walking, and a click then finds the landing where it now is" {
  tab = open_page()
  drag_by(tab, 500.0)
  expect tab.is_disabled("Stop")
  click_on(tab, :north_of_gate, across: 500.0)
  let_her_arrive(tab)
  expect altimeter(tab) == "+3 = 3 up − 0 down"
}

test "the drawing can't be dragged out of sight, and zooming out puts it back" {
  tab = open_page()
  for _ in 0..5 { drag_by(tab, 900.0) }
  expect camera(tab) == "translate(1064 0) scale(1.000)"
  tab.click("Zoom out")
  expect camera(tab) == "translate(0 0) scale(1.000)"
}

fn expect_at_the_gate(tab: BrowserTab) {
  expect tab.is_disabled("Stop") and altimeter(tab) == "0 = 0 up − 0 down"
}

test "a right click on a landing doesn't walk her" {
  tab = open_window(:mouse, 1280, 720)
  point_to(tab, :north_of_gate)
  tab.right_click(css(".drawing"))
  expect_at_the_gate(tab)
}

test "the wheel zooms in to 4 times and no further, and back out to 1" {
  set_time_limit(120s)
  tab = open_window(:mouse, 1280, 720)
  for (turn, scale) in [(-500.0, "scale(4.000)"), (500.0, "scale(1.000)")] {
    for _ in 0..12 { tab.scroll_by(css(".drawing"), 0.0, turn) }
    expect camera(tab).ends_with(scale) and tab.is_disabled("Zoom in") == (turn < 0.0)
    expect_at_the_gate(tab)
  }
}

test "spreading two fingers to twice as far apart zooms to 2 times" {
  set_time_limit(120s)
  tab = open_window(:finger, 390, 844)
  stage = css(".stage")
  tab.finger_down(stage, 165.0, 250.0, finger: 1)
  tab.finger_down(stage, 225.0, 250.0, finger: 2)
  tab.finger_move(stage, 135.0, 250.0, finger: 1)
  tab.finger_move(stage, 255.0, 250.0, finger: 2)
  for finger in 1..=2 { tab.finger_up(finger: finger) }
  expect camera(tab).ends_with("scale(2.000)")
  expect_at_the_gate(tab)
}

test "the camera follows her when it's zoomed in" {
  set_time_limit(120s)
  tab = open_page()
  tab.set_frame_rate(30)
  tab.click("Zoom in")
  tab.click("Zoom in")
  walk(tab, "NNN")
  (her, stage) = (tab.bounding_box(css(".visitor")), tab.bounding_box(css(".stage")))
  expect 0.0 < her.x < stage.width - her.width and 0.0 < her.y < stage.height - her.height
}

test "pointing at a landing shows the way there from where she is" {
  tab = open_page()
  walk(tab, "N")
  expect tab.attribute(css(".planned"), "d") == ""
  point_to(tab, :gate)
  expect tab.attribute(css(".planned"), "d") == tab.attribute(css(".thread"), "d")
}

test "the keyboard can look round without walking" {
  tab = open_page()
  tab.press("shift+left")
  expect camera(tab) == "translate(213 0) scale(1.000)"
  expect_at_the_gate(tab)
}

test "at the closest zoom, the keyboard can bring every landing into the middle of the drawing" {
  set_time_limit(240s)
  tab = open_page()
  resume(tab, each("The Twin Courts", "The Architect's Apology"), "")
  for _ in 0..2 { tab.press_in("Zoom in", "enter") }
  drawing = tab.bounding_box(css(".drawing"))
  reach = drawing.height / 4.0

  // Going from left to right takes far fewer presses.
  landings = tab.bounding_boxes(css(".inlay"))
  for number in List.filled_by(landings.size, i => i).sorted_by(i => landings[i].x) {
    for presses in 0..=80 {
      expect presses < 80
      landing = tab.bounding_boxes(css(".inlay"))[number]
      across = landing.x - drawing.x - drawing.width / 2.0
      down = landing.y - drawing.y - drawing.height / 2.0
      if max(across.abs(), down.abs()) < reach { break }
      if across.abs() >= reach {
        tab.press(if across > 0.0 { "shift+right" } else { "shift+left" })
      }

      if down.abs() >= reach {
        tab.press(if down > 0.0 { "shift+down" } else { "shift+up" })
      }
    }
  }

  expect_at_the_gate(tab)
}

test "another wing is shown whole, however the last was zoomed" {
  tab = open_page()
  tab.click("Zoom in")
  change_wing(tab, "The Even Cloister")
  expect camera(tab) == "translate(0 0) scale(1.000)"
}

test "walking while zoomed in, in a window with no room for the drawing, doesn't spoil it" {
  set_time_limit(120s)
  tab = open_page()
  walk(tab, "N")
  tab.resize(320, 180)
  tab.press_in("Zoom in", "enter")
  walk(tab, "W")
  tab.resize(1280, 720)
  wait(1s)
  before = tab.bounding_boxes(css(".inlay"))
  expect camera(tab).ends_with("scale(2.000)")
  expect is_within(gate_box(tab), tab.bounding_box(css(".stage")))

  tab.point_at(css(".stage"), 600.0, 400.0)
  tab.pointer_down()
  tab.point_at(css(".stage"), 650.0, 300.0)
  tab.pointer_up()
  after = tab.bounding_boxes(css(".inlay"))
  expect (after[0].x - before[0].x - 50.0).abs() < 1.0

  press_at(tab, :mouse, middle(gate_box(tab)))
  let_her_arrive(tab)
  expect altimeter(tab) == "0 = 5 up − 5 down" and count(tab) == "4 flights taken, 7 for a star"
}

test "whatever size the window has had, she's in sight afterward, and her landing can be pointed at" {
  set_time_limit(240s)
  seed = each(0..wings.size)
  var rng = random.new(seed), spoiled = List<Text>()
  wing = wings[seed]
  tab = open_page()
  tab.set_reduced_motion(true)

  // In a narrow window the drawing has no height up to 195 pixels, and then only a sliver.
  for (width, height) in [
    (40 + rng.below(480), 1 + rng.below(195)),
    (320, 196 + seed),
    (40 + rng.below(480), 200 + rng.below(100)),
    (528 + rng.below(1000), 1 + rng.below(200)),
  ] {
    resume(tab, wing.name, "")
    for _ in 0..=rng.below(2) { tab.press_in("Zoom in", "enter") }

    // A drag may be under way as the window shrinks.
    tab.point_at(css(".stage"), 400.0, 60.0)
    tab.pointer_down()
    tab.resize(width, height)
    tab.point_at(css(".stage"), 20.0, 0.5)
    tab.pointer_up()
    door = wing.towers[rng.below(wing.towers.size)].landing
    walk(tab, diary.spell(wing.route(wing.gate, door)))
    wait(3s)
    tab.resize(1280, 720)
    tab.press("escape")
    wait(1s)

    her = tab.bounding_box(css(".visitor"))
    is_in_sight = is_within(her, tab.bounding_box(css(".stage")))
    if is_in_sight {
      tab.point_at(css(".stage"), middle(her).0, her.y + her.height - 10.0)
    }

    if not is_in_sight or tab.count(css(".chosen")) == 0 { spoiled.push("{width} by {height}") }
  }

  expect spoiled == []
}
