import ./plans { wings }

test "a stride ends in the middle of the next landing, having counted every step" {
  for flight in wings.flat_map(wing => wing.flights()) {
    end = floor_of(flight.to).middle()
    whole = Stride { flight, gone: length(flight) }
    expect whole.feet() == (F64(end.x), F64(end.y))
    expect whole.rise() == flight.rise()
    expect Stride { flight, gone: 0.0 }.rise() == 0
  }
}
