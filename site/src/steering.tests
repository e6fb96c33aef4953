// The keys and buttons, pressed in any order, against a plain model of what README.md says.
import random
import test_tabs { BrowserTab, css }
import ./diary
import ./helpers { NoLayout, altimeter, let_her_arrive, open_page, resume }
import ./invitations
import ./plans { wings }
import ./screen { Layout }
import ./stairs { Flight, Heading, Landing }
import ./wing { Wing }
import ./words { signed }

with test_tabs, Layout = NoLayout {}

data Model {
  wing: Wing,
  walked: List<Flight> = [],
  ahead: List<Flight> = [],
  calls: Size = 0,
  has_closed_speech: Bool = false,
}

fn Model.bound_for(self) -> Landing { (@walked + @ahead).last()?.to else @wing.gate }

// The last flight that she won't yet have undone when she stops.
fn Model.last_to_undo(self) -> Flight? {
  var left = List<Flight>()
  for flight in @walked + @ahead {
    if left.last()?.from == flight.to { _ = left.pop() } else { left.push(flight) }
  }

  left.last()
}

fn Model.head(edit self, heading: Heading) {
  from = @bound_for()
  @ahead += @wing.flights().filter(it => it.from == from and it.heading() == heading)
}

fn Model.press(edit self, key: Str) {
  match key {
    "up" => @head(:north)
    "right" => @head(:east)
    "down" => @head(:south)
    "left" => @head(:west)
    "z" => if @last_to_undo() is some(flight) { @ahead.push(flight.reversed()) }
    "r" => {
      @ahead.truncate(1)
      while @last_to_undo() is some(flight) { @ahead.push(flight.reversed()) }
    }
    else => if @ahead.is_empty() { @has_closed_speech = true } else { @ahead.truncate(1) }
  }
}

// Returns true if she was stopped by finding her host.
fn Model.arrive(edit self) -> Bool {
  room = invitations.nth(@wing, @calls).room
  for flight in replace(edit @ahead, []) {
    @walked.push(flight)
    @has_closed_speech = false
    if flight.to == room.landing and @walked.sum(it => it.rise()) == room.altitude {
      @calls += 1
      return true
    }
  }

  false
}

fn expect_alike(tab: BrowserTab, model: Model) {
  (up, down) =
    (model.walked.sum(it => max(it.rise(), 0)), model.walked.sum(it => max(-it.rise(), 0)))
  expect altimeter(tab) == "{signed(up - down)} = {up} up − {down} down"
  expect (tab.stored(:local, "diary") else "").contains(":\"{diary.spell(model.walked)}\"")

  room = invitations.nth(model.wing, model.calls).room
  tower = model.wing.tower_at(room.landing) else panic("a room is in a tower")
  height = signed(room.altitude)
  expect tab.texts(css(".wanted, .request b, .mark.invited"))
    == ["{tower.name} {height}", tower.name, height, height]

  is_at_a_door = model.wing.towers.any(it => it.landing == model.bound_for())
  expect tab.is_visible(css(".doorstep")) == (is_at_a_door and not model.has_closed_speech)
  expect tab.is_visible(css(".first-tip"))
    == (model.walked.is_empty() and not model.has_closed_speech)
}

fn let_both_arrive(tab: BrowserTab, edit model: Model) {
  let_her_arrive(tab)
  has_found_host = model.arrive()
  expect (tab.count(css(".welcome")) == 1) == has_found_host
  if has_found_host { tab.press("escape") }
  expect_alike(tab, model)
}

test "in every wing, any run of keys and reloads leaves her where the model says" {
  set_time_limit(120s)
  number = each(0..wings.size)
  var rng = random.new(number), model = Model { wing: wings[number] }
  tab = open_page()
  resume(tab, model.wing.name, "")
  for _ in 0..160 {
    match rng.below(24) {
      0 => {
        tab.reload()
        model.ahead.clear()
        model.has_closed_speech = false
        expect_alike(tab, model)
      }
      1..=4 => let_both_arrive(tab, edit model)
      choice => {
        key = if choice < 10 {
          ["z", "z", "z", "r", "escape"][choice - 5]
        } else {
          ["up", "right", "down", "left"][rng.below(4)]
        }

        tab.press(key)
        model.press(key)
      }
    }
  }

  let_both_arrive(tab, edit model)
}

test "in every wing, Escape closes the tip and each door's speech, and changes nothing else" {
  set_time_limit(120s)
  wing = wings[each(0..wings.size)]
  var model = Model { wing }
  tab = open_page()
  resume(tab, wing.name, "")
  for door in [wing.gate] + wing.towers.map(it => it.landing) {
    for flight in wing.route(model.bound_for(), door) {
      tab.click("Walk {flight.heading().name}")
      model.head(flight.heading())
    }

    let_both_arrive(tab, edit model)
    tab.press("escape")
    model.press("escape")
    let_both_arrive(tab, edit model)
  }
}

test "long after the tour, the letter, the sign and the map all show the invitation that was made" {
  set_time_limit(120s)
  wing = wings[each(0..wings.size)]
  var model = Model { wing }
  while model.calls < 30 {
    while model.last_to_undo() is some(flight) { model.ahead.push(flight.reversed()) }
    model.ahead += invitations.nth(wing, model.calls).way
    expect model.arrive()
  }

  tab = open_page()
  resume(tab, wing.name, diary.spell(model.walked))
  expect_alike(tab, model)
}
