import json
import random
import test_tabs { BrowserTab, css, wait }
import ./diary { Diary }
import ./helpers {
  NoLayout, altimeter, change_wing, count, is_within, open_page, open_window, resume, start_over,
  try_again, walk, wander, window_box,
}
import ./plans { wings }
import ./screen { Layout }

with test_tabs, Layout = NoLayout {}

test "a reload keeps her height, her circuits and her invitation" {
  tab = open_page()
  walk(tab, "NWNESWN")
  tab.reload()
  expect altimeter(tab) == "+14 = 14 up − 0 down"
  expect tab.texts(css(".medallion .rise")) == ["+7", "?"]
  expect tab.texts(css(".wanted")) == ["Belfry +3"] and tab.count(css(".welcome")) == 0
}

test "the diary has just the turns of her own walk and of each try" {
  set_time_limit(120s)
  tab = open_page()
  walk(tab, "NSNWNESWN")
  tab.click("Try again")
  walk(tab, "NN")
  tab.click("Start again")
  walk(tab, "NW")
  expect tab.stored(:local, "diary")
    == `{"wing":"","trails":{"The Twin Courts":"NSNWNESWN"},"tries":{"The Twin Courts":`
      + `{"ended":[{"number":0,"after":9,"trail":"NN"}],`
      + `"unfinished":{"number":0,"after":9,"trail":"NW"}}}}`
  tab.reload()
  expect altimeter(tab) == "+5 = 5 up − 0 down" and count(tab) == "2 flights taken, 7 for a star"
}

test "each wing has its own walk, even if she leaves in the middle of a flight" {
  tab = open_page()
  walk(tab, "N")
  tab.press("left")
  wait(300ms)
  change_wing(tab, "The Even Cloister")
  wait(2s)
  expect altimeter(tab) == "0 = 0 up − 0 down"
  expect tab.texts(css(".medallion .name")) == ["Lime", "Echo", "Yew"]
  change_wing(tab, "The Twin Courts")
  expect altimeter(tab) == "+3 = 3 up − 0 down" and tab.is_focused(css(".stage"))
  tab.press("left")
  expect tab.attribute(css(".visitor"), "transform") == "translate(36 672)"
}

test "starting over asks first" {
  tab = open_page()
  walk(tab, "NWNES")
  tab.click("Start this wing over")
  tab.click("Cancel")
  expect altimeter(tab) == "+10 = 10 up − 0 down"
  start_over(tab)
  expect altimeter(tab) == "0 = 0 up − 0 down"
  tab.reload()
  expect altimeter(tab) == "0 = 0 up − 0 down" and tab.count(css(".circuit")) == 0
}

test "two tabs that steer at once end up with one visitor" {
  (first, second) = (open_page(), open_page())
  walk(first, "N")
  first.press("left")
  second.press("right")
  wait(3s)
  expect altimeter(first) == "+5 = 5 up − 0 down" and altimeter(second) == altimeter(first)
}

test "a tab that missed the other's moves doesn't erase them, or the star that they earned" {
  tab = open_page()
  walk(tab, "N")
  newer = `{"wing":"","trails":{"The Twin Courts":"NWNESWNE"}}`
  tab.store(:local, "diary", newer, is_heard: false)
  walk(tab, "E")
  tab.reload()
  expect altimeter(tab) == "+16 = 16 up − 0 down" and tab.count(css(".star")) == 1
}

fn saved_diary(tab: BrowserTab) -> Diary {
  json.decode<Diary>(tab.stored(:local, "diary") else panic("a diary has been saved"))
}

test "whatever a tab has missed, walking only adds to the saved walks, and it shows what's saved" {
  set_time_limit(360s)
  var rng = random.new(each(0..3))
  tab = open_page()
  resume(tab, wings[0].name, "")
  for _ in 0..20 {
    // Another tab may walk in a wing or start it over, and may leave her in either wing.
    var before = saved_diary(tab)
    walked = wings[rng.below(2)]
    if rng.below(3) > 0 {
      before.trails[walked.name] = wander(walked, rng.below(6), rng.below(9))
    }

    if rng.below(3) == 0 { before.wing = wings[rng.below(2)].name }
    tab.store(:local, "diary", json.encode(before), is_heard: rng.below(3) == 0)

    walk(tab, "NESW")
    after = saved_diary(tab)
    for name, trail in before.trails { expect after.trails[name].starts_with(trail) }

    shown = tab.texts(css(".tally, .wanted, .mark"))
    tab.reload()
    expect tab.texts(css(".tally, .wanted, .mark")) == shown
  }
}

test "a walk of 20,000 flights is read back, and goes on" {
  set_time_limit(120s)
  tab = open_page()
  trail = "N" + ("NESW".repeat(50) + "ENWS".repeat(50)).repeat(50)
  tab.store(:local, "diary", `{"wing":"","trails":{"The Twin Courts":"` + trail + `"}}`)
  tab.reload()
  walk(tab, "W")
  expect altimeter(tab) == "+5 = 12505 up − 12500 down"
}

test "a saved walk gains the circuit that it went round between calls at the towers" {
  tab = open_page()
  trail = "N" + "WWENENSS".repeat(3)
  tab.store(:local, "diary", `{"wing":"","trails":{"The Twin Courts":"` + trail + `"}}`)
  tab.reload()
  expect altimeter(tab) == "+24 = 48 up − 24 down"
  expect tab.texts(css(".circuit strong, .wanted")) == ["Belfry +3", "Fig Court"]
}

test "a diary that can't be read starts her at the gate" {
  tab = open_page()
  tab.store(:local, "diary", "scribbles")
  tab.reload()
  walk(tab, "N")
  expect altimeter(tab) == "+3 = 3 up − 0 down"
}

test "starting one wing over keeps the others" {
  tab = open_page()
  walk(tab, "N")
  change_wing(tab, "The Even Cloister")
  walk(tab, "W")
  start_over(tab)
  expect altimeter(tab) == "0 = 0 up − 0 down"
  change_wing(tab, "The Twin Courts")
  expect altimeter(tab) == "+3 = 3 up − 0 down"
}

test "a yes to starting over erases nothing if another tab has taken her to another wing" {
  (first, second) = (open_page(), open_page())
  first.click("Start this wing over")
  change_wing(second, "The Even Cloister")
  walk(second, "W")
  first.click("Start over")
  expect altimeter(first) == "+2 = 2 up − 0 down" and altimeter(second) == altimeter(first)
}

test "she can walk and change wings while the storage is full, and it's saved once there's room" {
  tab = open_page()
  tab.set_storage_full(true)
  walk(tab, "NW")
  change_wing(tab, "The Even Cloister")
  expect tab.texts(css(".wanted")) == ["Dovecote −12"]
  tab.set_storage_full(false)
  change_wing(tab, "The Twin Courts")
  tab.reload()
  expect altimeter(tab) == "+5 = 5 up − 0 down"
}

fn warns(tab: BrowserTab) -> Bool {
  tab.is_visible("Your changes couldn't be saved on this device.")
}

test "the page says that her walk couldn't be saved, until there's room and it has been" {
  tab = open_page()
  tab.set_storage_full(true)
  walk(tab, "NW")
  expect altimeter(tab) == "+5 = 5 up − 0 down" and warns(tab)
  tab.set_storage_full(false)
  walk(tab, "N")
  expect not warns(tab)
  tab.reload()
  expect altimeter(tab) == "+7 = 7 up − 0 down"
}

type Change = flight | other_wing | fresh_start

fn make(tab: BrowserTab, change: Change) {
  match change {
    :flight => walk(tab, "E")
    :other_wing => change_wing(tab, "The Even Cloister")
    :fresh_start => start_over(tab)
  }
}

test "whichever save fails, the page says so until one succeeds or the notice is dismissed" {
  set_time_limit(120s)
  tab = open_page()
  walk(tab, "NWN")
  tab.set_storage_full(true)
  expect not warns(tab)
  make(tab, each(Change.flight, Change.other_wing, Change.fresh_start))
  expect warns(tab)

  // Time, closing a speech and making room all save nothing.
  wait(10m)
  tab.press("escape")
  tab.set_storage_full(false)
  expect warns(tab)
  if each(true, false) { tab.click("Dismiss") } else { walk(tab, "NW") }
  expect not warns(tab)
}

fn says_unsaved(tab: BrowserTab) -> Bool {
  tab.is_visible("Your walk isn't being saved. A reload goes back to the last saved one.")
}

test "a tab that can't save without erasing another's walk says so, until it's reloaded" {
  set_time_limit(120s)
  tab = open_page()
  walk(tab, "NWN")
  other = open_page()
  tab.set_storage_full(true)
  walk(tab, "ESWN")
  tab.click("Open the next invitation")
  tab.set_storage_full(false)
  expect not says_unsaved(other)
  walk(other, "E")
  expect not says_unsaved(other)
  other.close()
  tab.click(css("[role=alert] button", text: "Dismiss"))
  for heading in ["S", "E", "N"] {
    walk(tab, heading)
    expect says_unsaved(tab) and not warns(tab)
  }

  make(tab, :other_wing)
  walk(tab, "W")
  expect says_unsaved(tab)
  tab.reload()
  expect altimeter(tab) == "+9 = 9 up − 0 down" and count(tab) == "4 flights taken, 7 for a star"
  expect not says_unsaved(tab)
  walk(tab, "S")
  expect saved_diary(tab).trails["The Twin Courts"] == "NWNES"
}

test "the line that says so is in sight by the invitation, and goes when a save succeeds" {
  set_time_limit(120s)
  (width, height) = each((1280, 720), (390, 844))
  tab = open_window(:mouse, width, height)
  tab.set_storage_full(true)
  walk(tab, "NW")
  tab.click("Dismiss")
  expect says_unsaved(tab)
  (line, letter) = (tab.bounding_box(css(".unsaved")), tab.bounding_box(css(".invitation")))
  expect is_within(line, window_box(width, height))
  expect 0.0 <= letter.y - line.y - line.height < 20.0
  tab.set_storage_full(false)
  walk(tab, "N")
  expect not says_unsaved(tab)
  tab.reload()
  expect altimeter(tab) == "+7 = 7 up − 0 down"
}

fn place_shown(tab: BrowserTab) -> List<Text> {
  tab.texts(css(".wing-name, .tally, .count, .invitation .eyebrow"))
}

// Each of these saves something, or tries to.
fn play_a_little(tab: BrowserTab, edit rng: random.Rng) {
  match rng.below(8) {
    0 => make(tab, :fresh_start)
    1 => {
      is_in_first = tab.has_text(css(".wing-name"), wings[0].name)
      change_wing(tab, wings[if is_in_first { 1 } else { 0 }].name)
    }
    2 | 3 if tab.count(css(".try-buttons")) > 0 => tab.click("Back to my walk")
    2 | 3 if tab.count(css(".mark.met")) > 0 => try_again(tab, 1)
    else => walk(tab, "NESW")
  }

  if tab.count(css(".welcome")) > 0 { tab.press("escape") }
}

test "whatever goes wrong with saving, the page says so whenever a reload would lose something" {
  set_time_limit(240s)
  var rng = random.new(each(0..4)), has_failed = false, is_shut_out = false
  (tab, fresh) = (open_page(), open_page())
  resume(tab, wings[0].name, "NSNWNESWN")
  for _ in 0..16 {
    if rng.below(6) == 0 {
      var others = saved_diary(tab)
      others.trails["The Three Bells"] = (others.trails.get("The Three Bells") else "") + "WE"
      tab.store(:local, "diary", json.encode(others))
      is_shut_out = is_shut_out or has_failed
    }

    is_full = rng.below(3) == 0
    before = tab.stored(:local, "diary")
    tab.set_storage_full(is_full)
    play_a_little(tab, edit rng)
    tab.set_storage_full(false)
    if warns(tab) { tab.click(css("[role=alert] button", text: "Dismiss")) }
    has_failed = says_unsaved(tab)
    fresh.reload()
    expect has_failed or place_shown(fresh) == place_shown(tab)
    if not is_full { expect has_failed == is_shut_out }
    if is_shut_out { expect tab.stored(:local, "diary") == before }
    expect not says_unsaved(fresh)
    if is_shut_out and rng.below(3) == 0 {
      tab.reload()
      has_failed = false
      is_shut_out = false
    }
  }
}
