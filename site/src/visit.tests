import ./plans { wings }
import ./stairs { total_rise }

// The route that the hint describes: some laps, and then straight to the door.
fn advised(wing: Wing, from: Place, room: Place) -> List<Flight> {
  to_door = wing.route(from.landing, room.landing)
  var route = List<Flight>()
  for i, laps in solving.laps_to_rise(wing, room.altitude - from.altitude - total_rise(to_door)) {
    circuit = Circuit { name: "", lap: wing.courtyards[i].lap() }
    turn: circuits.Turn = if laps > 0 { :clockwise } else { :counterclockwise }
    for _ in 0..laps.abs() {
      route.append(circuits.round_trip(wing, circuit, turn, from.landing))
    }
  }

  route + to_door
}

test "in every wing, the hints answer one invitation after another, well past the tour" {
  for wing in wings {
    var visit = Visit(wing)
    for answered in 1..=12 {
      room = copy visit.destination
      for flight in advised(wing, visit.walk.place(), room) {
        if visit.calls.size < answered { _ = visit.cross(wing, flight) }
      }

      expect visit.walk.place() == room and visit.calls.size == answered
    }

    expect visit.calls.all(call => 0 < call.fewest <= call.flights)
  }
}
