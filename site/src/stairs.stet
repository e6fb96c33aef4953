// Landings, flights and routes.
//
// In an isometric drawing, a thing that's one step higher looks just like a thing that's one pace
// further north and one further west. So a flight that runs east, and ends three paces north of
// where a level one would, is read by the eye as three steps up. That's how steps are counted here.
// A plan gives no heights, and nothing makes the flights round a courtyard add up to zero.

pub type Paces = Int where -1000 <= it <= 1000

// Where a landing's far corner seems to be, if the whole drawing is taken to be flat.
pub data Landing { east: Paces, south: Paces }

pub type Heading = north | east | south | west

// A flight of stairs, taken in one direction.
pub data Flight { from: Landing, to: Landing }

// A landing at one of its many heights.
pub data Place { landing: Landing, altitude: Int }

pub fn Flight.reversed(self) -> Flight { Flight { from: @to, to: @from } }

pub fn Flight.heading(self) -> Heading {
  (east, south) = (@to.east - @from.east, @to.south - @from.south)
  if east.abs() > south.abs() {
    if east > 0 { :east } else { :west }
  } else {
    if south >= 0 { :south } else { :north }
  }
}

// How many steps the flight climbs, which is negative if it descends.
pub fn Flight.rise(self) -> Int {
  match @heading() {
    :east | :west => @from.south - @to.south
    :north | :south => @from.east - @to.east
  }
}

pub fn total_rise(route: [Flight]) -> Int { route.sum(flight => flight.rise()) }

// Whether the route goes from one landing to the other, each flight starting where the last ended.
pub fn leads(route: [Flight], from: Landing, to: Landing) -> Bool {
  if route.is_empty() { return from == to }
  for i in 1..route.size {
    if route[i - 1].to != route[i].from { return false }
  }

  route[0].from == from and route[route.size - 1].to == to
}

// Whether the route takes this flight, in one direction or the other.
pub spec fn takes(route: [Flight], flight: Flight) -> Bool {
  route.has(flight) or route.has(flight.reversed())
}

// Whether the route ends where it began, and passes no landing twice on the way.
pub spec fn is_ring(route: [Flight]) -> Bool {
  route.size > 0 and leads(route, route[0].from, route[0].from) and every later in 0..route.size {
    every earlier in 0..later {
      route[earlier].from != route[later].from and route[earlier].to != route[later].to
    }
  }
}

// The same route, walked backward.
pub fn retraced(route: [Flight]) -> List<Flight> {
  claim total_rise(result) == -total_rise(route)
  claim result.size == route.size
  claim every i in 0..route.size { result[i] == route[route.size - 1 - i].reversed() }

  var back = List<Flight>()
  for flight in reverse route { back.push(flight.reversed()) }
  back
}

pub proof fn retracing_leads_back(route: [Flight], from: Landing, to: Landing) {
  claim if leads(route, from, to) { leads(retraced(route), to, from) }
}

// The flights that join each of these landings to the next.
pub fn through(landings: [Landing]) -> List<Flight> {
  claim result.size == max(landings.size - 1, 0)
  claim every i, flight in result { flight.from == landings[i] and flight.to == landings[i + 1] }

  var route = List<Flight>()
  for i in 1..landings.size {
    route.push(Flight { from: landings[i - 1], to: landings[i] })
  }

  route
}
