// A wing of the building is one drawing, which repeats at every height.
import ./stairs { Flight, Heading, Landing, through, total_rise }

// Its landings are listed clockwise.
pub data Courtyard { key name: Text, ring: List<Landing> }

pub type Roof = dome | spire | battlements

// A tower stands behind its landing, so that its door can be seen.
pub type Behind = to_the_north | to_the_west

// A tower has one door in the drawing, and a different room behind it at each height.
pub data Tower { key name: Text, landing: Landing, stands: Behind, roof: Roof }

pub data Wing {
  key name: Text,
  gate: Landing,
  courtyards: List<Courtyard>,
  // The flights that go round no courtyard.
  spurs: List<Flight>,
  towers: List<Tower>,
}

// One clockwise lap.
pub fn Courtyard.lap(self) -> List<Flight> { through(@ring + [@ring[0]]) }

pub fn Courtyard.rise(self) -> Int { total_rise(@lap()) }

// Every flight, in both of its directions.
pub fn Wing.flights(self) -> List<Flight> {
  var flights = List<Flight>()
  for flight in @courtyards.flat_map(courtyard => courtyard.lap()) + @spurs {
    if not flights.has(flight) { flights.extend([flight, flight.reversed()]) }
  }

  flights
}

pub fn Wing.landings(self) -> List<Landing> {
  var landings = List<Landing>()
  for flight in @flights() {
    if not landings.has(flight.from) { landings.push(flight.from) }
  }

  landings
}

pub fn Wing.exit(self, from: Landing, heading: Heading) -> Flight? {
  @flights().first_where(flight => flight.from == from and flight.heading() == heading)
}

pub fn Wing.tower_at(self, landing: Landing) -> Tower? {
  @towers.first_where(tower => tower.landing == landing)
}

// The route with the fewest flights, whatever height it ends at.
pub fn Wing.route(self, from: Landing, to: Landing) -> List<Flight> {
  flights = @flights()
  var routes = Map<Landing, List<Flight>>(), waiting = Deque<Landing>()
  routes[from] = []
  waiting.push_back(from)
  while waiting.pop_front() is some(landing) {
    if landing == to { return routes[landing] }
    for flight in flights {
      if flight.from != landing or routes.has(flight.to) { continue }
      routes[flight.to] = routes[landing] + [flight]
      waiting.push_back(flight.to)
    }
  }

  panic("a wing's landings are all joined")
}
