const top = Landing { east: 0, south: 0 }

fn corners(slabs: [Slab]) -> List<(Int, Int, Int, Int)> {
  slabs.map(slab => (slab.far.x, slab.far.y, slab.near.x, slab.near.y))
}

test "a flight of two steps has three treads, whichever way it's walked" {
  flight = Flight { from: top, to: Landing { east: 9, south: -2 } }
  expect span(flight) == 8 * pace
  expect corners(treads_of(flight))
    == [(108, 72, 72, 192), (180, 72, 216, 240), (324, 120, 288, 240)]
  expect treads_of(flight.reversed()) == treads_of(flight)
}

test "a level bridge is one long tread" {
  flight = Flight { from: top, to: Landing { east: 0, south: 8 } }
  expect corners(treads_of(flight)) == [(-108, 72, -180, 264)]
}
