import random
import test_tabs { BoundingBox, BrowserTab, becomes_true, css, open_blank_tab, open_tab, wait }
import ./diary
import ./invitations
import ./plans { wings }
import ./screen { Layout }
import ./stairs { Flight, Place }
import ./wing { Wing }

// With this the signs just shrink with the drawing, and a test can stay in the simulated browser.
pub data NoLayout {}

pub NoLayout is Layout {
  fn can_be_measured(self) -> Bool { false }
}

pub fn open_page() -> BrowserTab {
  tab = open_tab("/")
  tab.set_frame_rate(10)
  tab
}

pub fn open_touch_screen() -> BrowserTab {
  tab = open_blank_tab()
  tab.add_touch_screen()
  tab.visit("/")
  tab.set_frame_rate(10)
  tab
}

pub fn let_her_arrive(tab: BrowserTab) { expect becomes_true(2m, () => tab.is_disabled("Stop")) }

// Presses an arrow key for each of N, E, S and W, and waits for her to stop.
pub fn walk(tab: BrowserTab, headings: Str) {
  for heading in headings.chars {
    tab.press(match heading {
      'N' => "up"
      'E' => "right"
      'S' => "down"
      else => "left"
    })
  }

  let_her_arrive(tab)
}

pub fn altimeter(tab: BrowserTab) -> Text { tab.texts(css(".altitude, .tally")).join(" = ") }

pub fn count(tab: BrowserTab) -> Text { tab.texts(css(".count")).join("") }

// The cells of each row of the guest book.
pub fn guest_book(tab: BrowserTab) -> List<Text> {
  tab.click("Guest book")
  rows = tab.texts(css(".guest-book tr:not(:has([colspan])) > td:not(:has(button))"))
    .chunks(6)
    .map(cells => cells.join(", "))
  tab.click("Close")
  rows
}

pub fn try_again(tab: BrowserTab, number: Int) {
  tab.click("Guest book")
  tab.click("Try again: invitation {number}")
}

// What the list says beside each wing's name.
pub fn wings_stars(tab: BrowserTab) -> List<Text> {
  tab.click("Wing")
  stars = wings.map(it => tab.texts(css("[aria-label=\"{it.name}\"] .earned")).join(""))
  tab.press("escape")

  // The arrow keys would open the list again.
  tab.focus(css(".stage"))
  stars
}

// Opens the page again, with this as her saved walk.
pub fn resume(tab: BrowserTab, wing: Str, trail: Str) {
  tab.store(:local, "diary", "\{\"wing\":\"{wing}\",\"trails\":\{\"{wing}\":\"{trail}\"}}")
  tab.reload()
}

pub fn is_within(inner: BoundingBox, outer: BoundingBox) -> Bool {
  outer.x <= inner.x <= outer.x + outer.width - inner.width
    and outer.y <= inner.y <= outer.y + outer.height - inner.height
}

// The letters of a random walk from the gate.
pub fn wander(wing: Wing, flights: Int, seed: Size) -> Text {
  var rng = random.new(seed), route = List<Flight>()
  for _ in 0..flights {
    exits = wing.flights().filter(it => it.from == (route.last()?.to else wing.gate))
    route.push(exits[rng.below(exits.size)])
  }

  diary.spell(route)
}

// The letters of a shortest way to each of a wing's first invitations, from the one before.
pub fn shortest_ways(wing: Wing, count: Size) -> List<Text> {
  rooms = [wing.entrance()] + List.filled_by(count, number => invitations.nth(wing, number).room)
  List.filled_by(count, number => shortest_way(wing, rooms[number], rooms[number + 1]))
}

pub fn shortest_way(wing: Wing, from: Place, to: Place) -> Text {
  flights = wing.flights()
  var ways = Map<Place, Text>(), waiting = Deque<Place>()
  ways[from] = ""
  waiting.push_back(from)
  while not ways.has(to) {
    place = waiting.pop_front() else panic("the building has no end")
    for flight in flights.filter(it => it.from == place.landing) {
      next = Place { landing: flight.to, altitude: place.altitude + flight.rise() }
      if ways.has(next) { continue }
      ways[next] = ways[place] + diary.spell([flight])
      waiting.push_back(next)
    }
  }

  ways[to]
}

// Fills in the form for a room of her own, which stays open if the choice is refused.
pub fn seek(tab: BrowserTab, tower: Str, altitude: Str) {
  tab.click(css("#find-a-room"))
  tab.type("Tower", tower)
  tab.type("Altitude", altitude)
  tab.click("Seek it")
}

pub fn sought(tab: BrowserTab) -> Text { tab.texts(css(".seeking .words > *")).join(", ") }

pub fn middle(box: BoundingBox) -> (F64, F64) {
  (box.x + box.width / 2.0, box.y + box.height / 2.0)
}

pub type Hand = mouse | finger

// This presses a point of the window, whatever is there.
pub fn hold_at(tab: BrowserTab, hand: Hand, point: (F64, F64)) {
  front = css(if tab.count(css("dialog")) > 0 { "dialog" } else { "html" })
  box = tab.bounding_box(front)
  if hand == :finger {
    tab.finger_down(front, point.0 - box.x, point.1 - box.y)
  } else {
    tab.point_at(front, point.0 - box.x, point.1 - box.y)
    tab.pointer_down()
  }
}

pub fn let_go(tab: BrowserTab, hand: Hand) {
  if hand == :finger { tab.finger_up() } else { tab.pointer_up() }
}

pub fn press_at(tab: BrowserTab, hand: Hand, point: (F64, F64)) {
  hold_at(tab, hand, point)
  let_go(tab, hand)
}

pub fn tap_at(tab: BrowserTab, point: (F64, F64)) { press_at(tab, :finger, point) }
pub fn click_at(tab: BrowserTab, point: (F64, F64)) { press_at(tab, :mouse, point) }

fn distance(a: (F64, F64), b: (F64, F64)) -> F64 { (a.0 - b.0).hypot(a.1 - b.1) }

// Pans until a landing that she isn't on is at this point of the window.
pub fn put_a_landing_at(tab: BrowserTab, point: (F64, F64)) {
  stage = tab.bounding_box(css(".stage"))
  (x, y) = (stage.width * 0.6, stage.height * 0.35)
  for drags in 0..=10 {
    expect drags < 10
    her = tab.bounding_box(css(".visitor"))
    others = tab.bounding_boxes(css(".inlay")).filter(it => not it.overlaps(her)).map(middle)
    nearest = others.min_by(it => distance(it, point)) else panic("a wing has other landings")
    if distance(nearest, point) < 2.0 { break }
    tab.point_at(css(".stage"), x, y)
    tab.pointer_down()

    // A short drag would be taken for a click.
    tab.point_at(css(".stage"), x + 30.0, y)
    tab.point_at(
      css(".stage"),
      (x + point.0 - nearest.0).clamp(0.0, stage.width - 1.0),
      (y + point.1 - nearest.1).clamp(0.0, stage.height - 1.0),
    )
    tab.pointer_up()
  }

  // A press that came at once might be ignored as a double press.
  wait(1s)
}
