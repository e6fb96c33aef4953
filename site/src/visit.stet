// All that the visitor has done and found in one wing.
import ./circuits { Circuit, Turn }
import ./footprints { Footprints }
import ./invitations
import ./solving
import ./stairs { Flight, Landing, Place, is_ring, takes, total_rise }
import ./walk { Walk }
import ./wing { Wing }

// An invitation that she has answered, with the flights that it took and the fewest that would do.
pub data Call { room: Place, flights: Int, fewest: Int }

pub type Visit {
  pub readonly wing: Wing,
  // The wing's flights are listed just once, since each one that she takes is looked up.
  flights: List<Flight>,
  pub readonly walk: Walk,
  footprints: Footprints,
  pub readonly destination: Place,
  pub readonly circuits: List<Circuit> = [],
  // Each room whose door she has come to, in the order that she found them.
  pub readonly rooms: List<Place> = [],
  pub readonly calls: List<Call> = [],
}
  claim every flight: Flight { @flights.has(flight) == @wing.has(flight) }
  // She got where she is from the gate, by the wing's own flights, and her thread lies along them.
  claim @walk.start == @wing.gate
  claim @wing.carries(@walk.history, @wing.entrance(), @walk.place())
  claim @wing.carries(@walk.thread, @wing.entrance(), @walk.place())
  claim @footprints.landing() == @walk.landing
  claim every flight: Flight {
    if @footprints.has(flight) { takes(@walk.history, flight) }
  }
  // Each circuit in the notebook is a ring of the wing's flights, all of which she has walked.
  claim every circuit in @circuits {
    is_ring(circuit.lap)
      and every flight in circuit.lap { @wing.has(flight) and takes(@walk.history, flight) }
  }
  // However many calls she has paid, she's invited to a room that can be reached.
  claim @wing.has_room(@destination)

pub type Discovery = circuit(Circuit) | host(Call)

pub fn Call.is_shortest(self) -> Bool { @flights == @fewest }

pub fn Visit.new(wing: Wing) -> Visit {
  Visit {
    wing,
    flights: wing.flights(),
    walk: Walk(wing.gate),
    footprints: Footprints(wing.gate),
    destination: invitations.nth(wing, 0).room,
  }
}

// Walks one flight, and returns what she finds at the end of it.
pub fn Visit.cross(edit self, flight: Flight) -> List<Discovery> {
  claim @walk.history == old @walk.history + [flight] and @wing == old @wing

  if not @flights.has(flight) { panic("a flight has to be one of the wing's") }
  if not @walk.cross(flight) { panic("a flight has to start where she stands") }
  @footprints.step_to(flight.to)
  here = @walk.place()
  if @wing.tower_at(here.landing) is not none and not @rooms.has(here) { @rooms.push(here) }

  var found = List<Discovery>()
  if circuits.closed_by(@wing, @footprints) is some(circuit) and not @knows(circuit.name) {
    @circuits.push(circuit)
    found.push(:circuit(circuit))
  }

  if here == @destination { found.push(:host(@pay_call())) }
  found
}

// Any lap button's route can be walked, and comes back just as much higher as the button says.
pub proof fn noted_circuits_can_be_lapped(
  visit: Visit,
  circuit: Circuit,
  turn: Turn,
  from: Landing,
) {
  require visit.circuits.has(circuit)

  claim if circuits.round_trip(visit.wing, circuit, turn, from) returns trip {
    visit.wing.allows(trip, from, from) and total_rise(trip) == circuit.rise(turn)
  }
}

pub fn Visit.knows(self, circuit: Str) -> Bool { @circuits.any(it => it.name == circuit) }

fn Visit.pay_call(edit self) -> Call {
  start = @calls.last()?.room else @wing.entrance()
  call = Call {
    room: @destination,
    flights: @walk.history.size - @calls.sum(it => it.flights),
    fewest: solving.fewest_flights(@wing, start, @destination),
  }

  @calls.push(call)
  @destination = invitations.nth(@wing, @calls.size).room
  call
}
