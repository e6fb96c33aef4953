import ./stairs { retraced, through }

const top = Landing { east: 0, south: 0 }
const right = Landing { east: 14, south: -2 }
const bottom = Landing { east: 12, south: 12 }
const left = Landing { east: 1, south: 10 }
const lap = through([top, right, bottom, left, top])

fn walked(route: [Flight]) -> Walk {
  var walk = Walk(top)
  for flight in route { expect walk.cross(flight) }
  walk
}

test "four flights can all climb, and still come back to their start" {
  expect lap.map(flight => flight.heading()) == [:east, :south, :west, :north]
  expect lap.map(flight => flight.rise()) == [2, 2, 2, 1]
  expect walked(lap + lap).place() == Place { landing: top, altitude: 14 }
}

test "steps up and steps down are counted apart" {
  walk = walked(lap + through([top, left, bottom]))
  expect (walk.climbed, walk.descended, walk.altitude) == (7, 3, 4)
  expect walk.thread == through([top, right, bottom])
}

test "a flight that starts somewhere else is refused" {
  var walk = Walk(top)
  expect not walk.cross(Flight { from: right, to: bottom })
}

test "retracing any route undoes it" (stops: List<Landing>) {
  route = through([top] + stops)
  walk = walked(route + retraced(route))
  expect walk.place() == Place { landing: top, altitude: 0 }
  expect walk.thread.is_empty()
}

// Several claims rest on `leads`, so it's tried on routes that it has to refuse.
test "a route with a gap in it, or with the wrong ends, leads nowhere" {
  expect leads(lap, top, top) and leads([], top, top)
  expect not leads([lap[0], lap[3]], top, top)
  expect not leads(lap, right, top) and not leads(lap, top, right) and not leads([], top, right)
}
