// All that the visitor has done and found in one wing.
import ./circuits { Circuit }
import ./footprints { Footprints }
import ./invitations
import ./solving
import ./stairs { Flight, Place }
import ./walk { Walk }
import ./wing { Wing }

// An invitation that she has answered, with the flights that it took and the fewest that would do.
pub data Call { room: Place, flights: Int, fewest: Int }

pub type Visit {
  pub readonly wing: Wing,
  // The wing's flights are listed just once, since each one that she takes is looked up.
  flights: List<Flight>,
  pub readonly walk: Walk,
  footprints: Footprints,
  pub readonly destination: Place,
  pub readonly circuits: List<Circuit> = [],
  // Each room whose door she has come to, in the order that she found them.
  pub readonly rooms: List<Place> = [],
  pub readonly calls: List<Call> = [],
}
  claim every flight: Flight { @flights.has(flight) == @wing.has(flight) }
  // She got where she is from the gate, by the wing's own flights, and her thread lies along them.
  claim @walk.start == @wing.gate
  claim @wing.carries(@walk.history, @wing.entrance(), @walk.place())
  claim @wing.carries(@walk.thread, @wing.entrance(), @walk.place())
  // However many calls she has paid, she's invited to a room that can be reached.
  claim @wing.has_room(@destination)

pub type Discovery = circuit(Circuit) | host(Call)

pub fn Call.is_shortest(self) -> Bool { @flights == @fewest }

pub fn Visit.new(wing: Wing) -> Visit {
  Visit {
    wing,
    flights: wing.flights(),
    walk: Walk(wing.gate),
    footprints: Footprints(wing.gate),
    destination: invitations.nth(wing, 0).room,
  }
}

// Walks one flight, and returns what she finds at the end of it.
pub fn Visit.cross(edit self, flight: Flight) -> List<Discovery> {
  claim @walk.history == old @walk.history + [flight] and @wing == old @wing

  if not @flights.has(flight) { panic("a flight has to be one of the wing's") }
  if not @walk.cross(flight) { panic("a flight has to start where she stands") }
  @footprints.step_to(flight.to)
  here = @walk.place()
  if @wing.tower_at(here.landing) is not none and not @rooms.has(here) { @rooms.push(here) }

  var found = List<Discovery>()
  if circuits.closed_by(@wing, @footprints) is some(circuit) and not @knows(circuit.name) {
    @circuits.push(circuit)
    found.push(:circuit(circuit))
  }

  if here == @destination { found.push(:host(@pay_call())) }
  found
}

pub fn Visit.knows(self, circuit: Str) -> Bool { @circuits.any(it => it.name == circuit) }

fn Visit.pay_call(edit self) -> Call {
  start = @calls.last()?.room else @wing.entrance()
  call = Call {
    room: @destination,
    flights: @walk.history.size - @calls.sum(it => it.flights),
    fewest: solving.fewest_flights(@wing, start, @destination),
  }

  @calls.push(call)
  @destination = invitations.nth(@wing, @calls.size).room
  call
}
