// What floats over the drawing mustn't hide what she needs to see in it.
import test_tabs { BrowserTab, css, wait }
import ./diary
import ./helpers { is_within, open_page, open_window, resume, walk }
import ./plans { wings }

with test_tabs

fn covers(tab: BrowserTab, panels: Str, parts: Str) -> Bool {
  boxes = tab.bounding_boxes(css(panels))
  tab.bounding_boxes(css(parts)).any(part => boxes.any(it => it.overlaps(part)))
}

test "on a phone that's held sideways, she can be seen at the Archive's door" {
  tab = open_window(:finger, 667, 331)
  resume(tab, "The Architect's Apology", "WSWW")
  expect not covers(tab, ".instruments", ".visitor")
}

test "in The Three Bells, the altimeter leaves the whole of the gate's landing in sight" {
  tab = open_window(:finger, 1200, 800)
  resume(tab, "The Three Bells", "")
  expect not covers(tab, ".altimeter", ".floor:has(+ .inlay)")
}

test "when the camera is zoomed in and follows her back to the gate, she can be seen there" {
  set_time_limit(120s)
  tab = open_window(:finger, 1200, 800)
  resume(tab, "The Twin Courts", "NNN")
  tab.click("Zoom in")
  walk(tab, "SSS")
  wait(2s)
  expect not covers(tab, ".instruments", ".visitor")
}

const windows = [
  (320, 454), (320, 568), (375, 600), (568, 320), (667, 331), (844, 340), (932, 430), (768, 1024),
  (840, 560), (1024, 500), (1024, 700), (1200, 520), (1200, 680), (1200, 860), (1280, 600),
  (1536, 760), (1536, 784), (1920, 950),
]

test "in every wing and window, the buttons and the altimeter leave the whole plan in sight" {
  set_time_limit(240s)
  tab = open_page(hand: :finger)
  resume(tab, wings[each(0..wings.size)].name, "")
  var hidden = List<Text>()
  for (width, height) in windows {
    tab.resize(width, height)
    for (panels, parts) in [
      (".stage button, .altimeter", ".visitor, .floor:has(+ .inlay), .signboard, .medallion"),
      (".first-tip, .give-away", ".visitor, .altimeter"),
    ] {
      if covers(tab, panels, parts) { hidden.push("{panels} at {width} by {height}") }
    }
  }

  expect hidden == []
}

test "zoomed in, the camera leaves her in plain sight at every door and at the gate" {
  set_time_limit(240s)
  (number, width, height, zooms) =
    each((0, 1280, 600, 2), (1, 667, 331, 1), (2, 390, 700, 2), (3, 1280, 720, 1))
  wing = wings[number]
  tab = open_window(:finger, width, height)
  resume(tab, wing.name, "")
  for _ in 0..zooms { tab.click("Zoom in") }
  var here = wing.gate
  for next in wing.towers.map(it => it.landing) + [wing.gate] {
    walk(tab, diary.spell(wing.route(here, next)))
    here = next
    wait(2s)
    expect is_within(tab.bounding_box(css(".visitor")), tab.bounding_box(css(".stage")))
    expect not covers(tab, ".stage button, .altimeter, .doorstep", ".visitor")
  }
}

test "the page fits, and the instruments are clear of the visitor, on screens of each shape" {
  set_time_limit(120s)
  tab = open_page()
  for (width, height) in [(360, 700), (844, 390), (1024, 768), (1440, 860)] {
    tab.resize(width, height)
    expect not tab.overflows_horizontally(css("html"))
    (her, panel) = (tab.bounding_box(css(".visitor")), tab.bounding_box(css(".instruments")))
    expect her.x > panel.x + panel.width or her.y + her.height < panel.y
  }
}
