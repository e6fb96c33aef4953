import random
import sim
import tasks
import ./diary
import ./helpers { shortest_way }
import ./plans { wings }
import ./stairs { leads, retraced, total_rise }
import ./walk { Walk }
import ./wing { Courtyard }
import ./words

// The route that the hint describes: some laps, and then straight to the door.
fn advised(wing: Wing, from: Place, room: Place) -> List<Flight> {
  to_door = wing.route(from.landing, room.landing)
  var route = List<Flight>()
  for i, laps in solving.laps_to_rise(wing, room.altitude - from.altitude - total_rise(to_door)) {
    circuit = Circuit { name: "", lap: wing.courtyards[i].lap() }
    turn: circuits.Turn = if laps > 0 { :clockwise } else { :counterclockwise }
    for _ in 0..laps.abs() {
      route.append(circuits.round_trip(wing, circuit, turn, from.landing))
    }
  }

  route + to_door
}

test "in every wing, the hints answer one invitation after another, well past the tour" {
  for wing in wings {
    var visit = Visit(wing)
    for answered in 1..=12 {
      room = copy visit.destination
      for flight in advised(wing, visit.own.walk.place(), room) {
        if visit.calls.size < answered { _ = visit.cross(flight) }
      }

      expect visit.own.walk.place() == room and visit.calls.size == answered
    }

    expect visit.calls.all(call => 0 < call.fewest <= call.flights)
  }
}

test "The Even Cloister never invites her to a floor that its even loops can't reach" {
  wing = wings[1]
  var visit = Visit(wing)
  for answered in 1..=30 {
    room = copy visit.destination
    expect (room.altitude - total_rise(wing.route(wing.gate, room.landing))) % 2 == 0
    expect room == invitations.nth(wing, answered - 1).room
    for flight in advised(wing, visit.own.walk.place(), room) {
      if visit.calls.size < answered { _ = visit.cross(flight) }
    }
  }
}

fn can_begin_with(flight: Flight) -> Bool {
  tasks.isolated(() => {
    var visit = Visit(wings[0])
    _ = visit.cross(flight)
    true
  }) catch tasks.StopReport(_) {
    false
  }
}

test "she can't take a flight that the wing doesn't have, or one that starts somewhere else" {
  sim.allow_panics(2)
  route = diary.read_route(wings[0], "NW")
  expect can_begin_with(route[0])
  expect not can_begin_with(route[1])
  expect not can_begin_with(Flight { from: route[0].from, to: route[1].to })
}

// A slow model of the README's rule for circuits follows. It shares none of the page's code for it.
fn without_side_trips(route: [Flight]) -> List<Flight> {
  for i in 1..route.size {
    if route[i] == route[i - 1].reversed() {
      return without_side_trips(route[..i - 1] + route[i + 1..])
    }
  }

  route
}

// For each choice of courtyards, the clockwise flights that no two of them share, in any order.
fn outlines(wing: Wing) -> List<Circuit> {
  var choices: List<List<Courtyard>> = [[]]
  for courtyard in wing.courtyards { choices += choices.map(it => it + [courtyard]) }
  choices[1..].map(courtyards => {
    flights = courtyards.flat_map(it => it.lap())
    Circuit {
      name: words.courts(courtyards.map(it => it.name)),
      lap: flights.filter(it => not flights.has(it.reversed())),
    }
  })
}

fn has_same_flights(a: [Flight], b: [Flight]) -> Bool {
  a.size == b.size and a.all(it => b.has(it))
}

fn closed_by_the_rule(possible: [Circuit], history: [Flight]) -> Circuit? {
  for since in reverse 0..history.size {
    if history[since].from != history[history.size - 1].to { continue }
    left = without_side_trips(history[since..])
    if Set.of(left.map(it => it.to)).size < left.size { continue }
    for circuit in possible {
      if [left, retraced(left)].any(it => has_same_flights(circuit.lap, it)) { return circuit }
    }
  }

  none
}

// Walks one flight, and expects the notebook to gain just what the rule says.
fn cross_by_the_rule(edit visit: Visit, possible: [Circuit], flight: Flight) {
  before = copy visit.findings.circuits
  announced = visit.cross(flight).filter(it => it is :circuit(_))
  wing = visit.wing
  closed = closed_by_the_rule(possible, visit.own.walk.history)
  due = possible.filter(it => it == closed and not before.any(known => known.name == it.name))
  expect visit.findings.circuits.map(it => it.name) == (before + due).map(it => it.name)
  expect announced == visit.findings.circuits[before.size..].map(it => Discovery.circuit(it))
  for i, circuit in visit.findings.circuits[before.size..] {
    expect has_same_flights(due[i].lap, circuit.lap)
    for turn in circuits.Turn.all {
      expect leads(circuits.round_trip(wing, circuit, turn, wing.gate), wing.gate, wing.gate)
    }
  }
}

test "in every wing, a walk that keeps doubling back notes just what the rule says" (seed: u16) {
  var rng = random.new(seed)
  for wing in wings {
    (flights, possible) = (wing.flights(), outlines(wing))
    var visit = Visit(wing)
    while visit.own.walk.history.size < 80 {
      thread = copy visit.own.walk.thread
      exits = flights.filter(it => it.from == visit.own.walk.landing)
      route: List<Flight> = if rng.below(12) == 0 {
        retraced(thread[rng.below(thread.size + 1)..])
      } else {
        [exits[rng.below(exits.size)]]
      }

      for flight in route { cross_by_the_rule(edit visit, possible, flight) }
    }
  }
}

// Every way to go on from this route back to its start, without passing a landing twice.
fn rings_from(flights: [Flight], route: List<Flight>) -> List<List<Flight>> {
  last = route[route.size - 1]
  if last.to == route[0].from { return [route] }
  onward = flights.filter(it => it.from == last.to and it != last.reversed())
  onward
    .filter(it => route.all(taken => taken.to != it.to))
    .flat_map(it => rings_from(flights, route + [it]))
}

// A random walk seldom closes the largest ones.
test "every ring in every wing is noted by the rule, from each of its landings and either way round" {
  counts = wings.map(wing => {
    (flights, possible, fresh) = (wing.flights(), outlines(wing), Visit(wing))
    var names = Set<Text>()
    for ring in flights.flat_map(it => rings_from(flights, [it])) {
      var visit = copy fresh
      for flight in wing.route(wing.gate, ring[0].from) + ring {
        cross_by_the_rule(edit visit, possible, flight)
      }

      for circuit in visit.findings.circuits { names.add(circuit.name) }
    }

    names.size
  })

  // Each wing's courtyards share flights in one chain, and a ring goes round a stretch of that
  // chain.
  expect counts == [2 + 1, 3 + 2 + 1, 3 + 2 + 1, 5 + 4 + 3 + 2 + 1]
}

test "a side trip can be as long as she likes, and go round other courtyards" {
  trail = "NWNE" + "ESWN".repeat(200) + "SENW".repeat(200) + "SW"
  var visit = Visit(wings[0])
  for flight in diary.read_route(wings[0], trail) { _ = visit.cross(flight) }
  expect visit.own.walk.history.size == trail.size
  expect visit.findings.circuits.map(it => (it.name, it.lap.size))
    == [("Fig and Well Courts", 6), ("Well Court", 4), ("Fig Court", 4)]
}

// A slow model of the README's rules for tries follows. It keeps each route whole, from the gate.
data Model {
  wing: Wing,
  own: List<Flight> = [],
  // How long her own walk was when each invitation began.
  starts: List<Size> = [0],
  // Every count for each answered invitation.
  counts: List<List<Int>> = [],
  trying: Size? = none,
  tried: List<Flight> = [],
  rooms: List<Place> = [],
  circuits: List<Text> = [],
  heights: List<Int> = [0],
}

fn Model.route(self) -> List<Flight> {
  if @trying is none { @own } else { @tried }
}

fn Model.number(self) -> Size { @trying else @counts.size }

fn Model.room(self) -> Place { invitations.nth(@wing, @number()).room }

fn Model.end_of(self, route: [Flight]) -> Place {
  Place { landing: route.last()?.to else @wing.gate, altitude: total_rise(route) }
}

fn Model.count(self) -> Int { @route().size - @starts[@number()] }

// Returns the count that the welcome shows, if there is one.
fn Model.cross(edit self, possible: [Circuit], flight: Flight) -> Int? {
  if @trying is none { @own.push(flight) } else { @tried.push(flight) }
  here = @end_of(@route())
  @heights.push(here.altitude)
  if @wing.towers.any(it => it.landing == here.landing) and not @rooms.has(here) {
    @rooms.push(here)
  }

  if closed_by_the_rule(possible, @route()) is some(it) and not @circuits.has(it.name) {
    @circuits.push(it.name)
  }

  if here != @room() { return none }
  count = @count()
  if @trying is some(number) {
    @counts[number].push(count)
  } else {
    @counts.push([count])
    @starts.push(@own.size)
  }

  count
}

fn expect_walk(walk: Walk, route: [Flight]) {
  expect walk.history == route and walk.thread == without_side_trips(route)
  expect walk.climbed == route.sum(it => max(it.rise(), 0)) and walk.altitude == total_rise(route)
}

fn expect_alike(visit: Visit, model: Model) {
  expect_walk(visit.own.walk, model.own)
  expect_walk(visit.present().walk, model.route())
  expect visit.destination == invitations.nth(model.wing, model.counts.size).room

  start = model.end_of(model.own[..model.starts[model.number()]])
  fewest = shortest_way(model.wing, start, model.room()).size
  expect visit.errand()
    == Errand { number: model.number(), room: model.room(), flights: model.count(), fewest }
  expect visit.calls.map(it => (it.flights, some(it.best)))
    == model.counts.map(it => (it[0], it.min()))
  expect visit.findings.rooms == model.rooms
    and visit.findings.circuits.map(it => it.name) == model.circuits
  expect (some(visit.findings.reached.0), some(visit.findings.reached.1))
    == (model.heights.min(), model.heights.max())
}

test "in every wing, any mix of walking and tries is as the model says, and is read back" (
  seed: u16,
) {
  wing = wings[seed % 4]
  possible = outlines(wing)
  var rng = random.new(seed), visit = Visit(wing), model = Model { wing }
  for _ in 0..24 {
    choice = rng.below(7)
    if choice < 2 and not model.counts.is_empty() {
      number = rng.below(model.counts.size)
      visit.begin_try(number)
      model.trying = number
      model.tried = model.own[..model.starts[number]]
    } else if choice == 2 {
      visit.leave_try()
      model.trying = none
    } else {
      here = model.end_of(model.route())
      letters = if choice < 5 {
        shortest_way(wing, here, model.room())
      } else {
        diary.spell(wing.route(here.landing, wing.landings()[rng.below(wing.landings().size)]))
      }

      for flight in diary.read_route_from(wing, here.landing, letters) {
        found = visit.cross(flight)
        score = model.cross(possible, flight)
        expect found
            .filter_map(it => if it is :host(call) { some(call.flights) } else { none })
            .first()
          == score
        if score is none { continue }
        expect_alike(visit, model)
        visit.leave_try()
        model.trying = none
        break
      }
    }

    expect_alike(visit, model)
    var saved = diary.Diary {}
    saved.trails[wing.name] = diary.spell(visit.own.walk.history)
    saved.tries[wing.name] = diary.tries_of(visit)
    expect saved.visit_to(wing) == visit
  }
}

fn go(edit visit: Visit, letters: Str) {
  for flight in diary.read_route_from(visit.wing, visit.present().walk.landing, letters) {
    _ = visit.cross(flight)
  }
}

test "a try finishes a lap that was begun on the way to its start" {
  var visit = Visit(wings[0])

  go(edit visit, "NWNESWN" + "SENESWNESWNN")
  before = visit.findings.circuits.map(it => it.name)
  visit.begin_try(1)
  go(edit visit, "EES")
  expect before == ["Fig Court", "Well Court"] and visit.findings.circuits.size == 2
  go(edit visit, "W")
  expect visit.findings.circuits.map(it => it.name) == before + ["Fig and Well Courts"]
}
