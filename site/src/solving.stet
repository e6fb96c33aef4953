// Three searches through the building's true heights: for the count that earns a star, for the way
// that she's shown, and for the laps that lead to her host or to a room of her own. Each would go
// on forever if what it's asked for couldn't be reached, so its caller has to be sure of that.
import ./stairs { Flight, Place }
import ./wing { Wing }

part solving_proof

pub spec fn has_route(wing: Wing, from: Place, to: Place, flights: Int) -> Bool {
  any route: List<Flight> { wing.carries(route, from, to) and route.size == flights }
}

// There's a route of just this many flights, and none with fewer.
pub spec fn is_fewest(wing: Wing, from: Place, to: Place, flights: Int) -> Bool {
  has_route(wing, from, to, flights) and every route: List<Flight> {
    if wing.carries(route, from, to) { route.size >= flights }
  }
}

pub fn fewest_flights(wing: Wing, from: Place, to: Place) -> Int {
  claim is_fewest(wing, from, to, result)

  flights = wing.flights()
  var seen = Set.of([from]), waiting = Deque<(Place, Int)>()
  waiting.push_back((from, 0))
  spec var distances = SpecMap<Place, Int>().with_entry(from, 0)
  spec var reached = 0
  proof is_a_route(wing, [], from, from)
  while waiting.pop_front() is some((place, count)) {
    invariant are_walkable(distances, seen, wing, from)
    invariant is_in_order(waiting.items(), distances, reached)
    invariant every it: Place { distance(distances, it) <= reached + 1 }
    invariant none_is_lost(waiting.items(), distances, wing, none)

    spec reached = count
    if place == to {
      prove every route: List<Flight> {
        if wing.carries(route, from, to) { route.size >= count }
      } by {
        has_no_shortcut(distances, wing, route, from, to)
      }

      return count
    }

    exits = flights.filter(it => it.from == place.landing)
    for at, flight in exits {
      invariant are_walkable(distances, seen, wing, from) and distances.get(place) == count
      invariant is_in_order(waiting.items(), distances, count)
      invariant every it: Place { distance(distances, it) <= count + 1 }
      invariant none_is_lost(waiting.items(), distances, wing, place)
      invariant every exit in exits[..at] { is_tried(distances, place, exit) }

      next = Place { landing: flight.to, altitude: place.altitude + flight.rise() }
      if seen.has(next) { continue }
      proof goes_one_further(wing, from, place, count, flight, next)
      spec distances = distances.with_entry(next, count + 1)
      seen.add(next)
      waiting.push_back((next, count + 1))
    }
  }

  panic("an invitation's room can be reached")
}

// Counting is asked for at every call, and is quicker without the routes, so this searches again.
pub fn shortest_route(wing: Wing, from: Place, to: Place) -> List<Flight> {
  claim wing.carries(result, from, to) and is_fewest(wing, from, to, result.size)

  flights = wing.flights()
  var seen = Set.of([from]), routes = Map<Place, List<Flight>>()
  routes[from] = []
  for count in 0..fewest_flights(wing, from, to) {
    invariant every end, route in routes { wing.carries(route, from, end) and route.size == count }

    for place, route in replace(edit routes, Map()) {
      invariant every end, it in routes { wing.carries(it, from, end) and it.size == count + 1 }

      for flight in flights {
        next = Place { landing: flight.to, altitude: place.altitude + flight.rise() }
        if flight.from != place.landing or seen.has(next) { continue }
        seen.add(next)
        routes[next] = route + [flight]
      }
    }
  }

  routes.get(to) else panic("a route has the fewest flights")
}

spec fn rise_of(laps: [Int], rises: [Int]) -> Int {
  range_list(0, min(laps.size, rises.size)).sum(i => laps[i] * rises[i])
}

// The fewest laps that rise by this much, as a count of clockwise laps for each courtyard.
pub fn laps_to_rise(wing: Wing, wanted: Int) -> List<Int> {
  claim result.size == wing.courtyards.size
  claim rise_of(result, wing.courtyards.map(it => it.rise())) == wanted

  rises = wing.courtyards.map(it => it.rise())
  var found = Map<Int, List<Int>>(), waiting = Deque<Int>()
  found[0] = List.filled(rises.size, 0)
  waiting.push_back(0)
  while waiting.pop_front() is some(height) {
    invariant every total, counts in found {
      counts.size == rises.size and rise_of(counts, rises) == total
    }

    if height == wanted { return found[height] }
    for i, rise in rises {
      for way in [1, -1] {
        next = height + way * rise
        if found.has(next) { continue }
        var laps = copy found[height]
        laps[i] += way
        proof adds_a_lap(found[height], laps, rises, i)
        found[next] = laps
        waiting.push_back(next)
      }
    }
  }

  panic("laps can make up the rise that's wanted")
}

proof fn adds_a_lap(before: [Int], after: [Int], rises: [Int], courtyard: Int) {
  require before.size == after.size == rises.size and 0 <= courtyard < rises.size
  require every i in 0..rises.size { i == courtyard or after[i] == before[i] }
  claim rise_of(after, rises)
    == rise_of(before, rises) + (after[courtyard] - before[courtyard]) * rises[courtyard]
}
