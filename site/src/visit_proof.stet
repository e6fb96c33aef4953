// What follows from the claims on a Visit.
part of visit

// A call earns its star just when no route would have taken fewer flights than she did.
pub proof fn stars_are_fair(visit: Visit, number: Size) {
  require number < visit.calls.size

  spec call = visit.calls[number]
  spec start = setting_out(visit.wing, visit.calls, number)
  claim call.is_shortest() == every route: List<Flight> {
    if visit.wing.carries(route, start, call.room) { route.size >= call.flights }
  }

  claim call.has_star() == every route: List<Flight> {
    if visit.wing.carries(route, start, call.room) { route.size >= call.best }
  }
}

// Any lap button's route can be walked, and comes back just as much higher as the button says.
pub proof fn noted_circuits_can_be_lapped(
  visit: Visit,
  circuit: Circuit,
  turn: Turn,
  from: Landing,
) {
  require visit.findings.circuits.has(circuit)

  claim if circuits.round_trip(visit.wing, circuit, turn, from) returns trip {
    visit.wing.allows(trip, from, from) and total_rise(trip) == circuit.rise(turn)
  }
}

// She has walked wherever her present walk has left footprints. On a try, each of those flights is
// the try's own, or else one of hers that led to its start.
proof fn footprints_are_walked(visit: Visit) {
  claim every flight: Flight {
    if visit.present().footprints.has(flight) {
      visit.wing.has(flight) and visit.has_walked(flight)
    }
  }

  if visit.current_try is some(it) {
    spec lead_in = visit.way_to_start(it.so_far.number)
    prove every flight in lead_in { visit.own.walk.history.has(flight) }
  }
}
