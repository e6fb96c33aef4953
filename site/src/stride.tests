import ./plans { wings }
import ./treads { toward_viewer, treads_of }

test "a stride ends in the middle of the next landing, having counted every step" {
  for flight in wings.flat_map(wing => wing.flights()) {
    end = floor_of(flight.to).middle()
    whole = Stride { flight, gone: length(flight) }
    expect whole.feet() == (F64(end.x), F64(end.y))
    expect whole.rise() == flight.rise()
    expect Stride { flight, gone: 0.0 }.rise() == 0
  }
}

test "in the middle of each tread, her feet are on it and she has counted the steps up to it" {
  for flight in wings.flat_map(wing => wing.flights()) {
    slabs = if flight == toward_viewer(flight) {
      treads_of(flight)
    } else {
      treads_of(flight).reversed()
    }

    for steps, slab in slabs {
      (x, y) = (F64(slab.far.x + slab.near.x) / 2.0, F64(slab.far.y + slab.near.y) / 2.0)
      here = Stride { flight, gone: (x - F64(floor_of(flight.from).middle().x)).abs() / 3.0 }
      expect here.rise() == if flight.rise() > 0 { steps } else { -steps }

      // The end treads can be so short that she's already stepping over a riser.
      if 0 < steps < slabs.size - 1 { expect here.feet() == (x, y) }
    }
  }
}
