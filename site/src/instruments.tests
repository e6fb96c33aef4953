// What floats over the drawing mustn't hide what she needs to see in it.
import test_tabs { BrowserTab, css, open_blank_tab, wait }
import ./helpers { resume, walk }

with test_tabs

fn open_touch_screen() -> BrowserTab {
  tab = open_blank_tab()
  tab.add_touch_screen()
  tab.visit("/")
  tab.set_frame_rate(10)
  tab
}

fn covers(tab: BrowserTab, panels: Str, parts: Str) -> Bool {
  boxes = tab.bounding_boxes(css(panels))
  tab.bounding_boxes(css(parts)).any(part => boxes.any(it => it.overlaps(part)))
}

test "on a phone that's held sideways, she can be seen at the Archive's door" {
  tab = open_touch_screen()
  tab.resize(667, 331)
  resume(tab, "The Architect's Apology", "WSWW")
  expect not covers(tab, ".instruments", ".visitor")
}

test "when the camera is zoomed in and follows her back to the gate, she can be seen there" {
  set_time_limit(120s)
  tab = open_touch_screen()
  tab.resize(1200, 800)
  resume(tab, "The Twin Courts", "NNN")
  tab.click("Zoom in")
  walk(tab, "SSS")
  wait(2s)
  expect not covers(tab, ".instruments", ".visitor")
}
