// All that the visitor has done and found in one wing.
import ./circuits { Circuit, Turn }
import ./footprints { Footprints }
import ./invitations
import ./solving
import ./stairs { Flight, Landing, Place, is_ring, takes, total_rise }
import ./walk { Walk }
import ./wing { Wing }

// An invitation that she has answered, with the flights that it took and the fewest that would do.
pub data Call { room: Place, flights: Int, fewest: Int }

// The invitation that she's answering, counted from 0, with the flights that it has taken so far.
pub data Errand { number: Size, room: Place, flights: Int, fewest: Int }

pub type Visit {
  pub readonly wing: Wing,
  // The wing's flights are listed just once, since each one that she takes is looked up.
  flights: List<Flight>,
  pub readonly walk: Walk,
  footprints: Footprints,
  pub readonly destination: Place,
  // The fewest flights to her destination, from where she got its invitation.
  fewest: Int,
  pub readonly circuits: List<Circuit> = [],
  // Each room whose door she has come to, in the order that she found them.
  pub readonly rooms: List<Place> = [],
  pub readonly calls: List<Call> = [],
}
  claim every flight: Flight { @flights.has(flight) == @wing.has(flight) }
  // She got where she is from the gate, by the wing's own flights, and her thread lies along them.
  claim @walk.start == @wing.gate
  claim @wing.carries(@walk.history, @wing.entrance(), @walk.place())
  claim @wing.carries(@walk.thread, @wing.entrance(), @walk.place())
  claim @footprints.landing() == @walk.landing
  claim every flight: Flight {
    if @footprints.has(flight) { takes(@walk.history, flight) }
  }
  // Each circuit in the notebook is a ring of the wing's flights, all of which she has walked.
  claim every circuit in @circuits {
    is_ring(circuit.lap)
      and every flight in circuit.lap { @wing.has(flight) and takes(@walk.history, flight) }
  }
  // However many calls she has paid, she's invited to a room that can be reached.
  claim @wing.has_room(@destination)
  claim solving.is_fewest(@wing, setting_out(@wing, @calls, @calls.size), @destination, @fewest)
  // The flights that no call has counted yet are those that she has taken since the last one.
  claim 0 <= flights_in(@calls) <= @walk.history.size
  claim @wing.carries(
    @walk.history[flights_in(@calls)..],
    setting_out(@wing, @calls, @calls.size),
    @walk.place(),
  )
  // Each call is judged against the shortest way there from the one before.
  claim every i, call in @calls {
    solving.has_route(@wing, setting_out(@wing, @calls, i), call.room, call.flights)
      and solving.is_fewest(@wing, setting_out(@wing, @calls, i), call.room, call.fewest)
  }

spec fn flights_in(calls: [Call]) -> Int { calls.sum(it => it.flights) }

// Where she was when she got the invitation with this number.
spec fn setting_out(wing: Wing, calls: [Call], number: Int) -> Place {
  if 0 < number <= calls.size { calls[number - 1].room } else { wing.entrance() }
}

pub type Discovery = circuit(Circuit) | host(Call)

pub fn Call.is_shortest(self) -> Bool { @flights == @fewest }

// A call earns its star just when no route would have taken fewer flights than she did.
pub proof fn stars_are_fair(visit: Visit, number: Size) {
  require number < visit.calls.size

  spec call = visit.calls[number]
  spec start = setting_out(visit.wing, visit.calls, number)
  claim call.is_shortest() == every route: List<Flight> {
    if visit.wing.carries(route, start, call.room) { route.size >= call.flights }
  }
}

pub fn Visit.new(wing: Wing) -> Visit {
  destination = invitations.nth(wing, 0).room
  Visit {
    wing,
    flights: wing.flights(),
    walk: Walk(wing.gate),
    footprints: Footprints(wing.gate),
    destination,
    fewest: solving.fewest_flights(wing, wing.entrance(), destination),
  }
}

pub fn Visit.errand(self) -> Errand {
  spec start = setting_out(@wing, @calls, result.number)
  claim result.number == @calls.size and result.room == @destination
  claim result.flights == @walk.history.size - flights_in(@calls)
  claim solving.is_fewest(@wing, start, result.room, result.fewest)

  flights = @walk.history.size - @calls.sum(it => it.flights)
  Errand { number: @calls.size, room: @destination, flights, fewest: @fewest }
}

// Walks one flight, and returns what she finds at the end of it.
pub fn Visit.cross(edit self, flight: Flight) -> List<Discovery> {
  claim @walk.history == old @walk.history + [flight] and @wing == old @wing

  // She meets her host just when she's at the right door and the right height.
  spec has_arrived = flight.to == old @destination.landing
    and old @walk.altitude + flight.rise() == old @destination.altitude
  claim result.any(it => it is :host(_)) == has_arrived
  claim if not has_arrived { @calls == old @calls and @destination == old @destination }
  claim if has_arrived {
    @calls.last() is some(call)
      and result.has(:host(call))
      and @calls == old @calls + [call]
      and call.room == old @destination
      and flights_in(@calls) == @walk.history.size
  }

  // The notebook never loses anything, and the map gains just the room whose door she comes to.
  claim every circuit in old @circuits { @circuits.has(circuit) }
  claim every room: Place {
    @rooms.has(room)
      == ((old @rooms).has(room)
        or (room == @walk.place() and @wing.towers.any(it => it.landing == flight.to)))
  }

  if not @flights.has(flight) { panic("a flight has to be one of the wing's") }
  if not @walk.cross(flight) { panic("a flight has to start where she stands") }
  spec since_last_call = (old @walk.history)[flights_in(@calls)..]
  prove @walk.history[flights_in(@calls)..] == since_last_call + [flight]
  prove @wing.carries(
    @walk.history[flights_in(@calls)..],
    setting_out(@wing, @calls, @calls.size),
    @walk.place(),
  )
  @footprints.step_to(flight.to)
  here = @walk.place()
  if @wing.tower_at(here.landing) is not none and not @rooms.has(here) { @rooms.push(here) }

  var found = List<Discovery>()
  if circuits.closed_by(@wing, @footprints) is some(circuit) and not @knows(circuit.name) {
    @circuits.push(circuit)
    found.push(:circuit(circuit))
  }

  if here == @destination { found.push(:host(@pay_call())) }
  found
}

// Any lap button's route can be walked, and comes back just as much higher as the button says.
pub proof fn noted_circuits_can_be_lapped(
  visit: Visit,
  circuit: Circuit,
  turn: Turn,
  from: Landing,
) {
  require visit.circuits.has(circuit)

  claim if circuits.round_trip(visit.wing, circuit, turn, from) returns trip {
    visit.wing.allows(trip, from, from) and total_rise(trip) == circuit.rise(turn)
  }
}

pub fn Visit.stars(self) -> Int { @calls.count(it => it.is_shortest()) }

pub fn Visit.knows(self, circuit: Str) -> Bool { @circuits.any(it => it.name == circuit) }

fn Visit.pay_call(edit self) -> Call {
  proved require @walk.place() == @destination
  claim identical(self, Visit {
    ..old self,
    calls: @calls,
    destination: @destination,
    fewest: @fewest,
  })

  claim @calls == old @calls + [result] and result.room == old @destination
  claim flights_in(@calls) == @walk.history.size

  call = Call { room: @destination, flights: @errand().flights, fewest: @fewest }
  @calls.push(call)
  @destination = invitations.nth(@wing, @calls.size).room
  @fewest = solving.fewest_flights(@wing, call.room, @destination)
  call
}
