// Double and held presses, which mustn't cost her a flight.
import random
import test_tabs { BrowserTab, css, role, wait }
import ./hands {
  Hand, click_on, gate_box, hold_at, let_go, middle, point_to, press_at, put_a_landing_at,
}
import ./helpers {
  NoLayout, altimeter, camera, count, expect_own_walk, finish_the_last_tour, found_notices,
  let_her_arrive, open_page, open_still_window, open_window, resume, seek, speakers, try_again,
  walk,
}
import ./screen { Layout }

with test_tabs

const at_the_gate = "0 = 0 up − 0 down, 0 flights taken, 7 for a star"
const at_delphines = "+14 = 14 up − 0 down, 0 flights taken, 12 for a star"

// The altimeter and the letter's count, once she has stopped.
fn standing(tab: BrowserTab) -> Text {
  let_her_arrive(tab)
  "{altimeter(tab)}, {count(tab)}"
}

fn press_twice(tab: BrowserTab, hand: Hand, target: Str, gap: Duration = 150ms) {
  point = middle(tab.bounding_box(target))
  press_at(tab, hand, point)
  wait(gap)
  press_at(tab, hand, point)
}

test "a double click opens the next invitation and no more, and a click a second later walks her" {
  set_time_limit(120s)
  tab = open_still_window(:mouse, 1280, 720)
  walk(tab, "NWNESWN")
  press_twice(tab, :mouse, "Open the next invitation", gap: each(50ms, 300ms))
  expect standing(tab) == at_delphines
  if each(true, false) { tab.reload() }
  wait(1s)
  expect standing(tab) == at_delphines
  click_on(tab, :east_of_tea_house)
  expect standing(tab) == "+16 = 16 up − 0 down, 1 flight taken, 12 for a star"
}

test "a click walks her at once if Enter has closed the welcome" {
  set_time_limit(120s)
  tab = open_still_window(:mouse, 1280, 720)
  walk(tab, "NWNESWN")
  tab.press("enter")
  click_on(tab, :east_of_tea_house)
  expect standing(tab) == "+16 = 16 up − 0 down, 1 flight taken, 12 for a star"
}

test "double clicks in the welcome begin a try and leave it, with no flights taken" {
  set_time_limit(120s)
  tab = open_still_window(:mouse, 1280, 720)
  walk(tab, "NSNWNESWN")
  press_twice(tab, :mouse, "Try again")
  expect standing(tab) == at_the_gate
  walk(tab, "NWNESWN")
  press_twice(tab, :mouse, css("dialog button", text: "Back to my walk"))
  expect standing(tab) == "+14 = 17 up − 3 down, 0 flights taken, 12 for a star"
}

test "a double click on Cancel or on Start over leaves her at the gate" {
  set_time_limit(120s)
  tab = open_still_window(:mouse, 1280, 720)
  tab.click("Find a room")
  press_twice(tab, :mouse, "Cancel")
  expect standing(tab) == at_the_gate
  walk(tab, "N")
  tab.click("Start this wing over")
  press_twice(tab, :mouse, "Start over")
  expect standing(tab) == at_the_gate
}

test "a double tap in the list of wings leaves her at the new wing's gate" {
  set_time_limit(120s)
  tab = open_still_window(:finger, 844, 390)
  tab.scroll_by(css("h1"), 0.0, 60.0)
  tab.tap("Wing")
  press_twice(tab, :finger, role(:option, "The Even Cloister"))
  expect standing(tab) == "0 = 0 up − 0 down, 0 flights taken, 10 for a star"
}

test "a double click on the way on from the last wing's tour leaves her at the first wing's gate" {
  set_time_limit(120s)
  tab = open_still_window(:mouse, 1280, 720)
  finish_the_last_tour(tab)
  press_twice(tab, :mouse, "On to The Twin Courts")
  expect standing(tab) == at_the_gate and tab.texts(css(".wing-name")) == ["The Twin Courts"]
}

// She's one flight from her host in a try, so every button that moves her is on the page.
fn resume_a_try(tab: BrowserTab) {
  tab.store(
    :local,
    "diary",
    `{"trails":{"The Twin Courts":"NSNWNESWNEN"},"tries":{"The Twin Courts":`
      + `{"unfinished":{"number":0,"after":11,"trail":"NSNWNESW"}}}}`,
  )
  tab.reload()
}

// The second press comes within half a second, and a hand may have slipped a little by then.
fn moves_her_again(tab: BrowserTab, hand: Hand, point: (F64, F64), edit rng: random.Rng) -> Bool {
  press_at(tab, hand, point)
  saved = tab.stored(:local, "diary")
  wait(Duration.from_ms(rng.below(500)))
  press_at(tab, hand, (point.0 + F64(rng.below(13) - 6), point.1 + F64(rng.below(13) - 6)))
  tab.is_enabled("Stop") or tab.stored(:local, "diary") != saved
}

// What these open is closed by a press outside it.
const openers: List<Text> = [
  "How to play",
  "See it from the side",
  "Guest book",
  "Find a room",
  "Wing",
]

test "a double press outside a dialog or the list doesn't move her, whatever it's over" {
  set_time_limit(240s)
  (hand, seed) = each((Hand.mouse, 0), (Hand.finger, 1))
  var rng = random.new(seed), slips = List<Text>()

  // The side view would cover the Library even in this window, so those two are never paired.
  tab = open_still_window(hand, 1800, 880)
  for number, target in [
    "Walk west", "Step back", "Retrace all", "Go to the door", "+7: clockwise round Fig Court",
    "Start again", "Show me", "Back to my walk", css(".signboard", text: "Library"),
  ] {
    resume_a_try(tab)
    box = tab.bounding_box(target)
    point = if target.contains("Library") { (middle(box).0, box.y + 120.0) } else { middle(box) }
    opener = openers[(number + 2 * seed) % openers.size]
    tab.click(opener)
    if moves_her_again(tab, hand, point, edit rng) {
      slips.push("{target} behind {opener}")
      continue
    }

    // It was only the wait that spared her.
    wait(1s)
    saved = tab.stored(:local, "diary")
    press_at(tab, hand, point)
    if tab.is_disabled("Stop") and tab.stored(:local, "diary") == saved {
      slips.push("{target} is dead after {opener}")
    }
  }

  expect slips == []
}

test "in any window, a double press on a button that goes away doesn't move her" {
  set_time_limit(360s)
  (hand, width, height) =
    each((Hand.mouse, 1280, 720), (Hand.finger, 844, 390), (Hand.finger, 390, 844))
  var rng = random.new(width), slips = List<Text>()
  tab = open_still_window(hand, width, height)
  for opener in openers + ["Start this wing over", "Walk north", "Ask the way"] {
    var number = 0, total = 1
    while number < total {
      resume_a_try(tab)
      tab.click(opener)
      let_her_arrive(tab)
      labels = if opener == "Ask the way" {
        ["Start again", "Back to my walk"]
      } else {
        tab.texts(css("dialog button, [role=option]"))
      }

      front = if tab.count(css("dialog")) > 0 { "dialog" } else { "main" }
      button = css("{front} button", text: labels[number])
      tab.hover(button)
      if moves_her_again(tab, hand, middle(tab.bounding_box(button)), edit rng) {
        slips.push("{labels[number]} after {opener}")
      }

      total = labels.size
      number += 1
    }
  }

  expect slips == []
}

test "a double click that dismisses a notice doesn't walk her to the landing beneath" {
  set_time_limit(120s)
  var rng = random.new(0)
  tab = open_still_window(:mouse, 1400, 900)
  walk(tab, "NWNES")
  point = middle(tab.bounding_box("Dismiss"))
  put_a_landing_at(tab, point)
  expect not moves_her_again(tab, :mouse, point, edit rng)
}

test "quick presses on one button, or on two that are side by side, all count" {
  set_time_limit(120s)
  hand = each(Hand.mouse, Hand.finger)
  tab = open_still_window(hand, 1280, 720)
  press_twice(tab, hand, "Walk north")
  (west, south) = (tab.bounding_box("Walk west"), tab.bounding_box("Walk south"))
  press_at(tab, hand, (middle(west).0, west.y + west.height - 8.0))
  press_at(tab, hand, (middle(south).0, south.y + 8.0))
  expect standing(tab) == "−2 = 3 up − 5 down, 4 flights taken, 7 for a star"
}

test "a click in a dialog starts no wait if a key then closes it" {
  set_time_limit(120s)
  tab = open_still_window(:mouse, 1280, 720)
  tab.click("Find a room")
  point = middle(tab.bounding_box("Seek it"))
  press_at(tab, :mouse, (point.0 - 80.0, point.1 - 40.0))
  tab.press("escape")
  press_at(tab, :mouse, (point.0 - 80.0, point.1 - 40.0))
  expect tab.is_enabled("Stop")
}

test "a double tap on Lionel's speech only closes it, and a tap a second later walks her" {
  set_time_limit(120s)
  tab = open_window(:finger, 667, 331)
  walk(tab, "NWN")
  point = middle(tab.bounding_box(css(".doorstep")))
  press_at(tab, :finger, point)
  wait(250ms)
  press_at(tab, :finger, point)
  expect speakers(tab) == [] and tab.is_disabled("Stop") and altimeter(tab) == "+7 = 7 up − 0 down"
  wait(1s)
  press_at(tab, :finger, point)
  let_her_arrive(tab)
  expect tab.texts(css(".altitude")) == ["+11"]
}

// The first press is on the panel's corner or its button, or is a key. Then one comes on a landing.
test "the drawing ignores a press only for half a second, where a click has closed a panel" {
  set_time_limit(240s)
  (trail, first, delay, landing, does_walk) = each(
    ("", "panel", 450ms, "panel", false),
    ("NWN", "panel", 550ms, "panel", true),
    ("NWN", "button", 100ms, "button", false),
    ("NWN", "button", 100ms, "panel", false),
    ("NWN", "panel", 100ms, "outside", true),
    ("NWN", "enter", 100ms, "panel", true),
    ("NWN", "escape", 100ms, "panel", true),
  )
  tab = open_still_window(:mouse, 1400, 900)
  resume(tab, "The Twin Courts", trail)
  (panel, button) = (tab.bounding_box(css(".speech > *")), tab.bounding_box(css(".speech .close")))
  on_button = (middle(button).0, button.y + 4.0)
  point = match landing {
    "panel" => middle(panel)
    "button" => on_button
    else => (middle(panel).0, panel.y - 6.0)
  }

  put_a_landing_at(tab, point)
  match first {
    "panel" => press_at(tab, :mouse, (panel.x + 10.0, panel.y + 10.0))
    "button" => press_at(tab, :mouse, on_button)
    else => tab.press_in(css(".speech .close"), first)
  }

  expect tab.count(css(".speech > *")) == 0
  wait(delay)
  press_at(tab, :mouse, point)
  expect tab.is_enabled("Stop") == does_walk
}

test "a double tap that chooses a room doesn't walk her to a landing behind the form" {
  set_time_limit(120s)
  tab = open_window(:finger, 1400, 900)
  tab.tap("Find a room")
  point = middle(tab.bounding_box("Seek it"))
  tab.press("escape")
  put_a_landing_at(tab, point)
  tab.tap("Find a room")
  tab.type("Altitude", "40")
  tab.tap("Seek it")
  wait(250ms)
  press_at(tab, :finger, point)
  expect tab.is_visible("Seeking Tea House +40") and tab.is_disabled("Stop")
  wait(1s)
  press_at(tab, :finger, point)
  expect tab.is_enabled("Stop")
}

test "all of where the form was is ignored for half a second after Seek it, but not after Cancel" {
  set_time_limit(120s)
  (button, delay, ending) = each(
    ("Seek it", 200ms, at_the_gate),
    ("Seek it", 1s, "+2 = 3 up − 1 down, 2 flights taken, 7 for a star"),
    ("Cancel", 200ms, "+2 = 3 up − 1 down, 2 flights taken, 7 for a star"),
  )
  tab = open_still_window(:mouse, 1280, 720)
  tab.click("Find a room")
  tab.type("Altitude", "40")
  tab.click(button)
  wait(delay)
  click_on(tab, :east_of_tea_house)
  expect standing(tab) == ending
}

test "a drag from where a click has just closed a speech doesn't pan, and one a second later does" {
  set_time_limit(120s)
  (delay, does_pan) = each((200ms, false), (1s, true))
  tab = open_still_window(:mouse, 1280, 720)
  walk(tab, "NWN")
  (x, y) = middle(tab.bounding_box(css(".doorstep")))
  press_at(tab, :mouse, (x, y))
  wait(delay)
  hold_at(tab, :mouse, (x - 80.0, y))
  tab.point_at(css("html"), x - 80.0, y - 100.0)
  let_go(tab, :mouse)
  expect (camera(tab) != "translate(0 0) scale(1.000)") == does_pan
  expect standing(tab) == "+7 = 7 up − 0 down, 3 flights taken, 7 for a star"
}

fn hold_through_a_flight_north(tab: BrowserTab, hand: Hand, point: (F64, F64)) {
  hold_at(tab, hand, point)
  walk(tab, "N")
  let_go(tab, hand)
}

test "a press that's held as she reaches her host or her own room doesn't walk her on" {
  set_time_limit(240s)
  (hand, width, height) = each((Hand.mouse, 1280, 720), (Hand.finger, 390, 844))
  tab = open_still_window(hand, width, height)
  if each(true, false) {
    walk(tab, "NWNESW")
    hold_through_a_flight_north(tab, hand, middle(gate_box(tab)))
    expect standing(tab) == at_delphines and tab.count(css(".welcome")) == 1
  } else {
    walk(tab, "NW")
    seek(tab, "Tea House", "7")
    wait(1s)
    hold_through_a_flight_north(tab, hand, middle(gate_box(tab)))
    expect tab.is_visible("You found Lionel the hare")
    expect standing(tab) == "+7 = 7 up − 0 down, 3 flights taken, 7 for a star"

    // On a phone Lionel's speech covers the gate, and has its own wait if the finger closed it.
    if hand == :finger {
      tab.press("escape")
      wait(1s)
    }

    press_at(tab, hand, middle(gate_box(tab)))
    expect standing(tab) == "+7 = 10 up − 3 down, 6 flights taken, 7 for a star"
  }
}

type Arrival = host | host_of_a_try | own_room

// Puts her one flight away, and returns that flight's key.
fn approach(tab: BrowserTab, arrival: Arrival) -> Str {
  if arrival == :host { resume(tab, "The Twin Courts", "NWNESW") } else { resume_a_try(tab) }
  if arrival != :own_room { return "up" }
  seek(tab, "Library", "16")
  wait(1s)
  "left"
}

test "wherever she arrives, no press from before moves her, though the welcome may have closed" {
  set_time_limit(360s)
  (hand, arrival, closes_welcome) = each(
    (Hand.mouse, Arrival.own_room, false),
    (Hand.finger, Arrival.own_room, false),
    (Hand.mouse, Arrival.host, true),
    (Hand.finger, Arrival.host, false),
    (Hand.mouse, Arrival.host_of_a_try, true),
  )
  var slips = List<Text>()
  tab = open_still_window(hand, 1280, 880)
  for_tries: List<Text> = if arrival == :own_room {
    ["Start again", "Show me", "Back to my walk"]
  } else {
    []
  }

  for target in [
    "gate",
    "Walk east",
    "Step back",
    "Retrace all",
    "Go to the door",
    "+7: clockwise round Fig Court",
  ] + for_tries {
    key = approach(tab, arrival)
    hold_at(
      tab,
      hand,
      middle(if target == "gate" { gate_box(tab) } else { tab.bounding_box(target) }),
    )
    tab.press(key)
    let_her_arrive(tab)
    if closes_welcome { tab.press("escape") }
    saved = tab.stored(:local, "diary")
    let_go(tab, hand)
    if tab.is_enabled("Stop") or tab.stored(:local, "diary") != saved { slips.push(target) }
  }

  expect slips == []
}

test "wherever she arrives, a key that's held from before does nothing until it's pressed again" {
  set_time_limit(240s)
  arrival = Arrival.all[each(0..3)]
  var slips = List<Text>()
  tab = open_still_window(:mouse, 1280, 880)
  for held in ["z", "r", "space"] {
    key = approach(tab, arrival)
    tab.press_in("Step back", key)
    tab.key_down(held)
    let_her_arrive(tab)
    if arrival != :own_room { tab.click(css(".welcome .primary")) }
    tab.focus("Step back")
    tab.key_repeat(held)
    tab.key_up(held)
    if tab.is_enabled("Stop") { slips.push(held) }
    tab.press(held)
    expect tab.is_enabled("Stop")
  }

  expect slips == []
}

test "a press that's held as another tab brings her to her host doesn't walk her on" {
  set_time_limit(120s)
  (tab, other) = (open_still_window(:mouse, 1280, 720), open_page())
  resume(tab, "The Twin Courts", "NWNESW")
  other.reload()
  hold_at(tab, :mouse, middle(gate_box(tab)))
  walk(other, "N")
  let_go(tab, :mouse)
  expect standing(tab) == at_delphines
}

test "a press that's held as she passes other landings and doors still walks her" {
  set_time_limit(120s)
  tab = open_still_window(:mouse, 1280, 720)
  walk(tab, "NW")
  hold_through_a_flight_north(tab, :mouse, middle(gate_box(tab)))
  expect standing(tab) == "+7 = 10 up − 3 down, 6 flights taken, 7 for a star"
}

test "a press that's held while she finishes a try doesn't walk her on behind its welcome"
    with Layout = NoLayout {} {
  set_time_limit(120s)
  tab = open_page()
  resume(tab, "The Twin Courts", "NSNWNESWNEN")
  try_again(tab, 1)
  walk(tab, "NWNESW")
  tab.press("up")
  point_to(tab, :north_of_gate)
  tab.pointer_down()
  let_her_arrive(tab)
  tab.pointer_up()
  wait(2s)
  expect tab.is_disabled("Stop") and altimeter(tab) == "+14 = 14 up − 0 down"
  tab.press("escape")
  expect_own_walk(tab)
}

test "a held key doesn't pile up flights" with Layout = NoLayout {} {
  tab = open_page()
  tab.key_down("up")
  for _ in 0..5 { tab.key_repeat("up") }
  tab.key_up("up")
  let_her_arrive(tab)
  expect altimeter(tab) == "+3 = 3 up − 0 down"
}

test "an Escape that's held from the last flight doesn't close the speech" {
  tab = open_page()
  walk(tab, "NW")
  tab.press("up")
  tab.key_down("escape")
  let_her_arrive(tab)
  tab.key_repeat("escape")
  expect speakers(tab) == ["Lionel the hare · Tea House +7"]
}

test "she stops at her room in the middle of Retrace all, or while a key is held"
    with Layout = NoLayout {} {
  tab = open_page()
  resume(tab, "The Twin Courts", "NWNE")
  seek(tab, "Tea House", "7")
  key = each("r", "z")
  tab.key_down(key)
  for _ in 0..10 {
    wait(200ms)
    tab.key_repeat(key)
  }

  tab.key_up(key)
  expect altimeter(tab) == "+7 = 9 up − 2 down"
    and found_notices(tab) == ["You found Lionel the hare"]
  tab.press("z")
  let_her_arrive(tab)
  expect altimeter(tab) == "+5 = 9 up − 4 down"
}
