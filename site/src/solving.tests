import ./diary
import ./helpers { shortest_way }
import ./invitations
import ./plans { wings }
import ./stairs { leads, total_rise }

test "loops of +7 and -5 combine to make any height" {
  expect [0, 2, -7, 1, -4].map(it => laps_to_rise(wings[0], it))
    == [[0, 0], [1, 1], [-1, 0], [-2, -3], [-2, -2]]
}

test "the laps add up to what was asked for" (wanted: i8) {
  laps = laps_to_rise(wings[0], wanted)
  expect 7 * laps[0] - 5 * laps[1] == wanted
}

test "the shortest way to gain two steps is round the outside, and not round each courtyard" {
  gate = Place { landing: wings[0].gate, altitude: 0 }
  expect fewest_flights(wings[0], gate, gate) == 0
  expect fewest_flights(wings[0], gate, Place { ..gate, altitude: 2 }) == 1 + 6 + 1
}

test "the search finds every place within eight flights of the gate, at its distance" {
  for wing in wings {
    var ends = Set.of([wing.entrance()]), nearer = Set<Place>()
    for count in 0..=8 {
      var next = Set<Place>()
      for place in ends {
        if not nearer.has(place) { expect fewest_flights(wing, wing.entrance(), place) == count }
        nearer.add(place)
        for exit in wing.flights().filter(it => it.from == place.landing) {
          next.add(Place { landing: exit.to, altitude: place.altitude + exit.rise() })
        }
      }

      ends = next
    }
  }
}

test "in every wing, a height that takes up to six laps is given no more than it needs" {
  for wing in wings {
    rises = wing.courtyards.flat_map(it => [it.rise(), -it.rise()])
    var heights = Set.of([0]), nearer = Set<Int>()
    for count in 0..=6 {
      var next = Set<Int>()
      for height in heights {
        if not nearer.has(height) {
          expect laps_to_rise(wing, height).sum(it => it.abs()) == count
        }

        nearer.add(height)
        for rise in rises { next.add(height + rise) }
      }

      heights = next
    }
  }
}

// So the gap between any two routes to a door is a multiple of the unit, however long they are, and
// the search for a hint's laps always has an answer to end on.
test "any flight changes the height that she'd reach the gate at by something that laps can make up" {
  for number, wing in wings {
    unit = [1, 2, 1, 1][number]
    expect laps_to_rise(wing, unit).any(laps => laps != 0)
    for flight in wing.flights() {
      before = total_rise(wing.route(flight.from, wing.gate))
      after = flight.rise() + total_rise(wing.route(flight.to, wing.gate))
      expect (after - before) % unit == 0
    }
  }
}

test "in every wing, a route of the fewest flights is found to each of the first 40 invitations" {
  for wing in wings {
    var from = wing.entrance()
    for number in 0..40 {
      to = invitations.nth(wing, number).room
      route = shortest_route(wing, from, to)
      expect route.size == shortest_way(wing, from, to).size
      expect leads(route, from.landing, to.landing)
        and from.altitude + total_rise(route) == to.altitude
      from = to
    }
  }
}

test "of the two shortest ways to the fifth host of The Three Bells, it finds the westward one" {
  wing = wings[2]
  (from, to) = (invitations.nth(wing, 3).room, invitations.nth(wing, 4).room)
  other = diary.read_route_from(wing, from.landing, "SWNESWNESWWW")
  expect leads(other, from.landing, to.landing) and from.altitude + total_rise(other) == to.altitude
  expect diary.spell(shortest_route(wing, from, to)) == "WSSWWNEESWWN"
}
