// A wing of the building is one drawing, which repeats at every height.
import ./stairs { Flight, Heading, Landing, Place, leads, retraced, total_rise }

// Its landings are listed clockwise.
pub data Courtyard { key name: Text, ring: List<Landing> } where ring.size >= 4

pub type Roof = dome | spire | battlements

// A tower stands behind its landing, so that its door can be seen.
pub type Behind = to_the_north | to_the_west

// A tower has one door in the drawing, and a different room behind it at each height.
pub data Tower { key name: Text, landing: Landing, stands: Behind, roof: Roof }

pub data Wing {
  key name: Text,
  motto: Text,
  gate: Landing,
  courtyards: List<Courtyard>,
  // The flights that go round no courtyard.
  spurs: List<Flight>,
  towers: List<Tower>,
  // The first invitations. Each is so many clockwise laps of each courtyard from the gate.
  tour: List<List<Int>>,
}

// One clockwise lap.
pub fn Courtyard.lap(self) -> List<Flight> {
  claim leads(result, @ring[0], @ring[0])
  claim every flight in result { @has(flight.from, flight.to) }
  claim every flight: Flight {
    if @has(flight.from, flight.to) { result.has(flight) }
  }

  List.filled_by(@ring.size, i => Flight { from: @ring[i], to: @after(i) })
}

pub fn Courtyard.rise(self) -> Int { total_rise(@lap()) }

fn Courtyard.after(self, corner: Size) -> Landing { @ring.get(corner + 1) else @ring[0] }

spec fn Courtyard.has(self, from: Landing, to: Landing) -> Bool {
  any i in 0..@ring.size {
    @ring[i] == from and @ring[if i + 1 < @ring.size { i + 1 } else { 0 }] == to
  }
}

// Whether the plan has this flight, in one direction or the other.
pub spec fn Wing.has(self, flight: Flight) -> Bool {
  @spurs.has(flight) or @spurs.has(flight.reversed()) or any yard in @courtyards {
    yard.has(flight.from, flight.to) or yard.has(flight.to, flight.from)
  }
}

// Whether this route can be walked here, from the one landing to the other.
pub spec fn Wing.allows(self, route: [Flight], from: Landing, to: Landing) -> Bool {
  leads(route, from, to) and every flight in route { @has(flight) }
}

// Whether walking this route from the one place ends at the other, at exactly its height.
pub spec fn Wing.carries(self, route: [Flight], from: Place, to: Place) -> Bool {
  @allows(route, from.landing, to.landing) and from.altitude + total_rise(route) == to.altitude
}

// Whether there's a tower's door here, at a height that some route from the gate ends at.
pub spec fn Wing.has_room(self, room: Place) -> Bool {
  @towers.any(tower => tower.landing == room.landing)
    and any way: List<Flight> { @carries(way, @entrance(), room) }
}

pub fn Wing.entrance(self) -> Place { Place { landing: @gate, altitude: 0 } }

// Every flight, in both of its directions.
pub fn Wing.flights(self) -> List<Flight> {
  claim every flight in result { @has(flight) }
  claim every flight: Flight {
    if @has(flight) { result.has(flight) }
  }

  planned = @courtyards.flat_map(courtyard => courtyard.lap()) + @spurs

  prove every flight: Flight {
    if @has(flight) { planned.has(flight) or planned.has(flight.reversed()) }
  }

  var flights = List<Flight>()
  for at, flight in planned {
    // No planned flight is left out, and each comes with its reverse.
    invariant every it in planned[..at] { flights.has(it) }
    invariant every it in flights { flights.has(it.reversed()) }

    if not flights.has(flight) { flights.extend([flight, flight.reversed()]) }
  }

  flights
}

pub fn Wing.landings(self) -> List<Landing> {
  claim every flight: Flight {
    if @has(flight) { result.has(flight.from) }
  }

  var landings = List<Landing>()
  for flight in @flights() {
    if not landings.has(flight.from) { landings.push(flight.from) }
  }

  landings
}

pub fn Wing.exit(self, from: Landing, heading: Heading) -> Flight? {
  claim match result {
    some(flight) => @has(flight) and flight.from == from and flight.heading() == heading
    none => not any flight: Flight {
      @has(flight) and flight.from == from and flight.heading() == heading
    }
  }

  @flights().first_where(flight => flight.from == from and flight.heading() == heading)
}

pub fn Wing.tower_at(self, landing: Landing) -> Tower? {
  @towers.first_where(tower => tower.landing == landing)
}

// Which of the towers has this door, counted from 0.
pub fn Wing.tower_number(self, door: Landing) -> Size {
  @towers.find_where(tower => tower.landing == door) else panic("a door is in a tower")
}

// The route with the fewest flights, whatever height it ends at.
pub fn Wing.route(self, from: Landing, to: Landing) -> List<Flight> {
  claim @allows(result, from, to)

  flights = @flights()
  var routes = Map<Landing, List<Flight>>(), waiting = Deque<Landing>()
  routes[from] = []
  waiting.push_back(from)
  while waiting.pop_front() is some(landing) {
    invariant every end, route in routes { @allows(route, from, end) }

    if landing == to { return routes[landing] }
    for flight in flights {
      if flight.from != landing or routes.has(flight.to) { continue }
      routes[flight.to] = routes[landing] + [flight]
      waiting.push_back(flight.to)
    }
  }

  panic("a wing's landings are all joined")
}

// A route from the gate to this landing, by so many clockwise laps of each courtyard.
pub fn Wing.way_by_laps(self, to: Landing, laps: [Int]) -> List<Flight> {
  claim @allows(result, @gate, to)

  var way = List<Flight>()
  for i, courtyard in @courtyards {
    invariant @allows(way, @gate, @gate)

    trip = @lap_from_gate(courtyard, laps[i] > 0)
    for _ in 0..laps[i].abs() { way.extend(trip) }
  }

  way + @route(@gate, to)
}

fn Wing.lap_from_gate(self, courtyard: Courtyard, is_clockwise: Bool) -> List<Flight> {
  proved require @courtyards.has(courtyard)
  claim @allows(result, @gate, @gate)

  there = @route(@gate, courtyard.ring[0])
  trip = there + courtyard.lap() + retraced(there)
  if is_clockwise { trip } else { retraced(trip) }
}
