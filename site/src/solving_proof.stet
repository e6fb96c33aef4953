// Why the search for the fewest flights can't miss a shorter route. It explores places in the order
// of their distance, so when it comes to its goal, it has tried every exit of every nearer place.
part of solving

// The search doesn't keep these, but the proof does: how many flights it took to each place.
spec fn distance(distances: SpecMap<Place, Int>, place: Place) -> Int {
  distances.get(place) else 0
}

// Each place that has been seen has a distance, and there's a route to it of just that length.
spec fn are_walkable(
  distances: SpecMap<Place, Int>,
  seen: Set<Place>,
  wing: Wing,
  from: Place,
) -> Bool {
  distances.get(from) == 0 and every place: Place {
    seen.has(place) == distances.has(place)
      and if distances.get(place) is some(count) {
        count < seen.size and has_route(wing, from, place, count)
      }
  }
}

// The places wait with their own distances, the nearest first.
spec fn is_in_order(waiting: [(Place, Int)], distances: SpecMap<Place, Int>, reached: Int) -> Bool {
  every later, entry in waiting {
    distances.get(entry.0) == entry.1
      and entry.1 >= reached
      and every earlier in 0..later { waiting[earlier].1 <= entry.1 }
  }
}

// Each place that has been seen is waiting or has been explored, unless it's the one in hand.
spec fn none_is_lost(
  waiting: [(Place, Int)],
  distances: SpecMap<Place, Int>,
  wing: Wing,
  in_hand: Place?,
) -> Bool {
  every place: Place {
    if distances.has(place) and place != in_hand {
      waiting.has((place, distance(distances, place))) or is_explored(distances, wing, place)
    }
  }
}

spec fn is_explored(distances: SpecMap<Place, Int>, wing: Wing, place: Place) -> Bool {
  every exit: Flight {
    if wing.has(exit) and exit.from == place.landing { is_tried(distances, place, exit) }
  }
}

// The far end of this exit has been seen, and is at most one flight further.
spec fn is_tried(distances: SpecMap<Place, Int>, place: Place, exit: Flight) -> Bool {
  altitude = place.altitude + exit.rise()
  Int.min_value() <= altitude <= Int.max_value()
    and distances.get(Place { landing: exit.to, altitude }) is some(count)
    and count <= distance(distances, place) + 1
}

// The limit only shows that the longer route fits in a list. A Set can't hold that many places.
proof fn goes_one_further(
  wing: Wing,
  from: Place,
  place: Place,
  count: Int,
  exit: Flight,
  next: Place,
) {
  require has_route(wing, from, place, count)
    and wing.carries([exit], place, next)
    and count < 1 << 40
  claim has_route(wing, from, next, count + 1)

  prove every route: List<Flight> {
    if wing.carries(route, from, place) and route.size == count {
      has_route(wing, from, next, count + 1)
    }
  } by {
    is_a_route(wing, route + [exit], from, next)
  }
}

proof fn is_a_route(wing: Wing, route: List<Flight>, from: Place, to: Place) {
  require wing.carries(route, from, to) and route.size <= 1 << 40
  claim has_route(wing, from, to, route.size)
}

// If every place that's nearer than `to` has been explored, no route gains on the distances.
proof fn has_no_shortcut(
  distances: SpecMap<Place, Int>,
  wing: Wing,
  route: [Flight],
  from: Place,
  to: Place,
) {
  require wing.carries(route, from, to) and distances.has(from)
  require every place: Place {
    if distances.get(place) is some(count) and count < distance(distances, to) {
      is_explored(distances, wing, place)
    }
  }

  claim distance(distances, from) + route.size >= distance(distances, to)

  if route.first() is some(first) and distance(distances, from) < distance(distances, to) {
    // The first flight gains at most one, and the rest follows by induction.
    prove is_tried(distances, from, first)
    next = Place { landing: first.to, altitude: from.altitude + first.rise() }
    has_no_shortcut(distances, wing, route[1..], next, to)
  }
}
