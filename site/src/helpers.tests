// What the tests share: opening the page, playing it and reading it back. The pointer is in
// hands.tests.
import random
import test_tabs { BoundingBox, BrowserTab, becomes_true, css, open_blank_tab, role }
import ./diary
import ./hands { Hand }
import ./invitations
import ./plans { wings }
import ./screen { Layout }
import ./stairs { Flight, Place }
import ./wing { Wing }

// With this the signs just shrink with the drawing, and a test can stay in the simulated browser.
pub data NoLayout {}

pub NoLayout is Layout {
  fn can_be_measured(self) -> Bool { false }
}

pub fn open_page(hand: Hand = :mouse) -> BrowserTab {
  tab = open_blank_tab()
  if hand == :finger { tab.add_touch_screen() }
  tab.visit("/")
  tab.set_frame_rate(10)
  tab
}

pub fn open_window(hand: Hand, width: Int, height: Int) -> BrowserTab {
  tab = open_page(hand: hand)
  tab.resize(width, height)
  tab
}

// A still sky is quicker to draw.
pub fn open_still_window(hand: Hand, width: Int, height: Int) -> BrowserTab {
  tab = open_window(hand, width, height)
  tab.set_reduced_motion(true)
  tab
}

pub fn let_her_arrive(tab: BrowserTab) { expect becomes_true(2m, () => tab.is_disabled("Stop")) }

// Presses an arrow key for each of N, E, S and W, and waits for her to stop.
pub fn walk(tab: BrowserTab, headings: Str) {
  for heading in headings.chars {
    tab.press(match heading {
      'N' => "up"
      'E' => "right"
      'S' => "down"
      else => "left"
    })
  }

  let_her_arrive(tab)
}

pub fn altimeter(tab: BrowserTab) -> Text { tab.texts(css(".altitude, .tally")).join(" = ") }

pub fn camera(tab: BrowserTab) -> Text {
  tab.attribute(css(".camera"), "transform") else panic("the camera has a transform")
}

pub fn count(tab: BrowserTab) -> Text { tab.texts(css(".count")).join("") }

pub fn speakers(tab: BrowserTab) -> List<Text> { tab.texts(css(".doorstep .eyebrow")) }

// The notices of rooms that she has found, newest first, without their buttons.
pub fn found_notices(tab: BrowserTab) -> List<Text> {
  tab.texts(css(".toast")).filter(it => it.starts_with("You found")).map(it => it.replace(" ×", ""))
}

// The letter's heading and room, the red sign, and the map's red ring.
pub fn asked(tab: BrowserTab) -> Text {
  tab.texts(css(".wanted, .invitation .eyebrow, .request b, .mark.invited")).join(", ")
}

// Her own walk is NSNWNESWNEN in The Twin Courts, which misses the first star, and she's on it.
pub fn expect_own_walk(tab: BrowserTab) {
  expect altimeter(tab) == "+20 = 23 up − 3 down" and count(tab) == "2 flights taken, 12 for a star"
  expect asked(tab) == "Belfry +3, Invitation 2 of 5, Belfry, +3, +3"
  expect tab.count(css(".welcome, .try-buttons")) == 0
}

// The cells of each row of the guest book.
pub fn guest_book(tab: BrowserTab) -> List<Text> {
  tab.click("Guest book")
  rows = tab.texts(css(".guest-book tr:not(:has([colspan])) > td:not(:has(button))"))
    .chunks(6)
    .map(cells => cells.join(", "))
  tab.click("Close")
  rows
}

pub fn try_again(tab: BrowserTab, number: Int) {
  tab.click("Guest book")
  tab.click("Try again: invitation {number}")
}

pub fn change_wing(tab: BrowserTab, wing: Str) {
  tab.click("Wing")
  tab.click(role(:option, wing))
}

pub fn start_over(tab: BrowserTab) {
  tab.click("Start this wing over")
  tab.click("Start over")
}

// What the list says beside each wing's name.
pub fn wings_stars(tab: BrowserTab) -> List<Text> {
  tab.click("Wing")
  stars = wings.map(it => tab.texts(css("[aria-label=\"{it.name}\"] .earned")).join(""))
  tab.press("escape")

  // The arrow keys would open the list again.
  tab.focus(css(".stage"))
  stars
}

// Opens the page again, with this as her saved walk.
pub fn resume(tab: BrowserTab, wing: Str, trail: Str) {
  tab.store(:local, "diary", "\{\"wing\":\"{wing}\",\"trails\":\{\"{wing}\":\"{trail}\"}}")
  tab.reload()
}

// Answers the tour of The Architect's Apology by shortest ways, and leaves its last welcome open.
pub fn finish_the_last_tour(tab: BrowserTab) {
  resume(
    tab,
    "The Architect's Apology",
    "WSWNESWNENN" + "SSWNESWNESWSW" + "ENENNEE" + "WWSEENWWSSWSENWW",
  )
  walk(tab, "SENWSENWSENWSENENNEESWWN")
}

pub fn window_box(width: Int, height: Int) -> BoundingBox {
  BoundingBox { x: 0.0, y: 0.0, width: F64(width), height: F64(height) }
}

pub fn is_within(inner: BoundingBox, outer: BoundingBox) -> Bool {
  outer.x <= inner.x <= outer.x + outer.width - inner.width
    and outer.y <= inner.y <= outer.y + outer.height - inner.height
}

// The letters of a random walk from the gate.
pub fn wander(wing: Wing, flights: Int, seed: Size) -> Text {
  var rng = random.new(seed), route = List<Flight>()
  for _ in 0..flights {
    exits = wing.flights().filter(it => it.from == (route.last()?.to else wing.gate))
    route.push(exits[rng.below(exits.size)])
  }

  diary.spell(route)
}

// The letters of a shortest way to each of a wing's first invitations, from the one before.
pub fn shortest_ways(wing: Wing, count: Size) -> List<Text> {
  rooms = [wing.entrance()] + List.filled_by(count, number => invitations.nth(wing, number).room)
  List.filled_by(count, number => shortest_way(wing, rooms[number], rooms[number + 1]))
}

pub fn shortest_way(wing: Wing, from: Place, to: Place) -> Text {
  flights = wing.flights()
  var ways = Map<Place, Text>(), waiting = Deque<Place>()
  ways[from] = ""
  waiting.push_back(from)
  while not ways.has(to) {
    place = waiting.pop_front() else panic("the building has no end")
    for flight in flights.filter(it => it.from == place.landing) {
      next = Place { landing: flight.to, altitude: place.altitude + flight.rise() }
      if ways.has(next) { continue }
      ways[next] = ways[place] + diary.spell([flight])
      waiting.push_back(next)
    }
  }

  ways[to]
}

// Fills in the form for a room of her own, which stays open if the choice is refused.
pub fn seek(tab: BrowserTab, tower: Str, altitude: Str) {
  tab.click(css("#find-a-room"))
  tab.type("Tower", tower)
  tab.type("Altitude", altitude)
  tab.click("Seek it")
}

pub fn sought(tab: BrowserTab) -> Text { tab.texts(css(".seeking .words > *")).join(", ") }

// Tabs to a button, and presses Enter there.
pub fn press_by_keys(tab: BrowserTab, button: Str, most_tabs: Int = 40) {
  for presses in 0..=most_tabs {
    expect presses < most_tabs
    if tab.is_focused(button) { break }
    tab.press("tab")
  }

  tab.press("enter")
}

pub fn shows_title(tab: BrowserTab) -> Bool {
  is_within(tab.bounding_box(css("dialog h2")), tab.bounding_box(css("dialog")))
}
