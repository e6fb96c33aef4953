import ./stairs { leads }
import ./treads { pace, span, treads_of }

test "each courtyard rises by what its wing was designed for" {
  expect wings.map(wing => wing.courtyards.map(courtyard => courtyard.rise()))
    == [[7, -5], [6, -10, 0], [-6, 10, 15], [13, -8, 0, -11, 5]]
}

test "Fig Court climbs all the way round, and Well Court descends all the way" {
  rises = wings[0].courtyards.map(courtyard => courtyard.lap().map(flight => flight.rise()))
  expect rises == [[2, 1, 2, 2], [-2, -1, -1, -1]]
}

test "every landing can be reached from every other, by the wing's own flights" {
  for wing in wings {
    expect wing.landings().has(wing.gate)
    expect wing.towers.all(tower => wing.landings().has(tower.landing))
    for from in wing.landings() {
      for to in wing.landings() {
        route = wing.route(from, to)
        expect leads(route, from, to) and route.all(flight => wing.flights().has(flight))
      }
    }
  }
}

test "no two flights leave a landing by the same side" {
  for wing in wings {
    for flight in wing.flights() { expect wing.exit(flight.from, flight.heading()) == flight }
  }
}

test "every flight is long enough that no tread is hidden behind the next" {
  for flight in wings.flat_map(wing => wing.flights()) {
    expect span(flight) > flight.rise().abs() * pace
  }
}

test "flights that share no landing never touch in the drawing" {
  for wing in wings {
    for flight in wing.flights() {
      ends = [flight.from, flight.to]
      others = wing.flights().filter(it => not ends.has(it.from) and not ends.has(it.to))
      for slab in treads_of(flight) {
        for other in others.flat_map(it => treads_of(it)) {
          expect is_behind(slab, other) or is_behind(other, slab)
        }
      }
    }
  }
}

// Whether the one slab ends before the other starts, going east or going south.
fn is_behind(slab: treads.Slab, other: treads.Slab) -> Bool {
  (across, down) = (other.far.x - slab.near.x, other.far.y - slab.near.y)
  3 * down + 2 * across > 0 or 3 * down - 2 * across > 0
}

test "the way to a landing is the shortest, so no way by a neighbor beats it" {
  for wing in wings {
    for from in wing.landings() {
      expect wing.route(from, from).is_empty()
      for flight in wing.flights() {
        expect wing.route(from, flight.to).size <= wing.route(from, flight.from).size + 1
      }
    }
  }
}

// Walks are saved by the wing's name, circuits are known by their courtyards' names, and rooms by
// their doors.
test "no two wings or courtyards share a name, and no two towers a door" {
  expect Set.of(wings.map(it => it.name)).size == wings.size
  for wing in wings {
    expect Set.of(wing.courtyards.map(it => it.name)).size == wing.courtyards.size
    expect Set.of(wing.towers.map(it => it.landing)).size == wing.towers.size
  }
}
