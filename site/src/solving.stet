// Two searches through the building's true heights. Each would go on forever if what it's asked for
// couldn't be reached, so they're only asked about invitations.
import ./stairs { Place }
import ./wing { Wing }

pub fn fewest_flights(wing: Wing, from: Place, to: Place) -> Int {
  flights = wing.flights()
  var seen = Set.of([from]), waiting = Deque<(Place, Int)>()
  waiting.push_back((from, 0))
  while waiting.pop_front() is some((place, count)) {
    if place == to { return count }
    for flight in flights.filter(it => it.from == place.landing) {
      next = Place { landing: flight.to, altitude: place.altitude + flight.rise() }
      if seen.has(next) { continue }
      seen.add(next)
      waiting.push_back((next, count + 1))
    }
  }

  panic("an invitation's room can be reached")
}

// The fewest laps that rise by this much, as a count of clockwise laps for each courtyard.
pub fn laps_to_rise(wing: Wing, wanted: Int) -> List<Int> {
  rises = wing.courtyards.map(it => it.rise())
  var found = Map<Int, List<Int>>(), waiting = Deque<Int>()
  found[0] = List.filled(rises.size, 0)
  waiting.push_back(0)
  while waiting.pop_front() is some(height) {
    if height == wanted { return found[height] }
    for i, rise in rises {
      for way in [1, -1] {
        next = height + way * rise
        if found.has(next) { continue }
        var laps = copy found[height]
        laps[i] += way
        found[next] = laps
        waiting.push_back(next)
      }
    }
  }

  panic("an invitation's room can be reached")
}
