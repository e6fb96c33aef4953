// All that the visitor has done and found in one wing.
import ./circuits { Circuit, Turn }
import ./footprints { Footprints }
import ./invitations
import ./retry { Attempt, Retry }
import ./solving
import ./stairs { Flight, Landing, Place, is_ring, takes, total_rise }
import ./walk { Walk }
import ./wing { Wing }

// An invitation that she has answered, with the flights that it took and the fewest that would do.
// `best` is the lowest count of this call and her finished tries.
pub data Call { room: Place, flights: Int, fewest: Int, best: Int }

// The invitation that she's answering, counted from 0, with the flights that it has taken so far.
pub data Errand { number: Size, room: Place, flights: Int, fewest: Int }

pub type Visit {
  pub readonly wing: Wing,
  // The wing's flights are listed just once, since each one that she takes is looked up.
  flights: List<Flight>,
  // Her own walk, which waits while she's on a try.
  pub readonly walk: Walk,
  footprints: Footprints,
  pub readonly destination: Place,
  // The fewest flights to her destination, from where she got its invitation.
  fewest: Int,
  pub readonly circuits: List<Circuit> = [],
  // Each room whose door she has come to, in the order that she found them.
  pub readonly rooms: List<Place> = [],
  pub readonly calls: List<Call> = [],
  // The lowest and the highest that she has been, on her own walk or on a try.
  pub readonly reached: (Int, Int) = (0, 0),
  // The try that she's on. One that has reached its host stays here until she leaves it.
  pub readonly retry: Retry? = none,
  // The tries that she has finished or given up, oldest first.
  pub readonly attempts: List<Attempt> = [],
}
  claim every flight: Flight { @flights.has(flight) == @wing.has(flight) }
  // She got where she is from the gate, by the wing's own flights, and her thread lies along them.
  claim @walk.start == @wing.gate
  claim @wing.carries(@walk.history, @wing.entrance(), @walk.place())
  claim @wing.carries(@walk.thread, @wing.entrance(), @walk.place())
  claim @footprints.landing() == @walk.landing
  claim every flight: Flight {
    if @footprints.has(flight) { takes(@walk.history, flight) }
  }
  // Each circuit in the notebook is a ring of the wing's flights, all of which she has walked.
  claim every circuit in @circuits {
    is_ring(circuit.lap)
      and every flight in circuit.lap { @wing.has(flight) and @has_walked(flight) }
  }
  // However many calls she has paid, she's invited to a room that can be reached.
  claim @wing.has_room(@destination)
  claim solving.is_fewest(@wing, setting_out(@wing, @calls, @calls.size), @destination, @fewest)
  // The flights that no call has counted yet are those that she has taken since the last one.
  claim 0 <= flights_in(@calls) <= @walk.history.size
  claim @wing.carries(
    @walk.history[flights_in(@calls)..],
    setting_out(@wing, @calls, @calls.size),
    @walk.place(),
  )
  // Each call is judged against the shortest way there from the one before.
  claim every i, call in @calls {
    solving.has_route(@wing, setting_out(@wing, @calls, i), call.room, call.flights)
      and solving.is_fewest(@wing, setting_out(@wing, @calls, i), call.room, call.fewest)
  }
  // A try goes on from her walk as it was when the invitation began, by the wing's own flights.
  claim if @retry is some(it) {
    it.attempt.number < @calls.size
      and it.walk.history == @way_to_start(it.attempt.number) + it.attempt.route
      and it.walk.start == @wing.gate
      and @wing.carries(it.walk.thread, @wing.entrance(), it.walk.place())
      and @wing.carries(
        it.attempt.route,
        setting_out(@wing, @calls, it.attempt.number),
        it.walk.place(),
      )
      and if it.walk.place() == @calls[it.attempt.number].room {
        it.attempt.route.is_empty() or @attempts.has(it.attempt)
      }
  }
  claim every number in 0..=@calls.size {
    0 <= flights_in(@calls[..number]) <= @walk.history.size
      and @wing.carries(@way_to_start(number), @wing.entrance(), setting_out(@wing, @calls, number))
  }
  // Her best count is that of a way that she has walked, from the invitation's start to its room.
  claim every i, call in @calls {
    call.best == call.flights
      or call.best < call.flights and any attempt in @attempts {
        attempt.number == i
          and attempt.route.size == call.best
          and @wing.carries(attempt.route, setting_out(@wing, @calls, i), call.room)
      }
  }
  // Nothing that she does ever takes a star away.
  claim every method {
    every i, call in old @calls {
      if call.has_star() { i < @calls.size and @calls[i].has_star() }
    }
  }

spec fn Visit.has_walked(self, flight: Flight) -> Bool {
  takes(@walk.history, flight)
    or (@retry is some(it) and takes(it.attempt.route, flight))
    or any attempt in @attempts { takes(attempt.route, flight) }
}

// Her own walk, up to where she got the invitation with this number.
spec fn Visit.way_to_start(self, number: Int) -> [Flight] {
  @walk.history[..flights_in(@calls[..number])]
}

spec fn flights_in(calls: [Call]) -> Int { calls.sum(it => it.flights) }

// Where she was when she got the invitation with this number.
spec fn setting_out(wing: Wing, calls: [Call], number: Int) -> Place {
  if 0 < number <= calls.size { calls[number - 1].room } else { wing.entrance() }
}

pub type Discovery = circuit(Circuit) | host(Call)

pub fn Call.is_shortest(self) -> Bool { @flights == @fewest }

pub fn Call.has_star(self) -> Bool { @best == @fewest }

// A call earns its star just when no route would have taken fewer flights than she did.
pub proof fn stars_are_fair(visit: Visit, number: Size) {
  require number < visit.calls.size

  spec call = visit.calls[number]
  spec start = setting_out(visit.wing, visit.calls, number)
  claim call.is_shortest() == every route: List<Flight> {
    if visit.wing.carries(route, start, call.room) { route.size >= call.flights }
  }

  claim call.has_star() == every route: List<Flight> {
    if visit.wing.carries(route, start, call.room) { route.size >= call.best }
  }
}

pub fn Visit.new(wing: Wing) -> Visit {
  claim result.walk.history.is_empty()

  destination = invitations.nth(wing, 0).room
  Visit {
    wing,
    flights: wing.flights(),
    walk: Walk(wing.gate),
    footprints: Footprints(wing.gate),
    destination,
    fewest: solving.fewest_flights(wing, wing.entrance(), destination),
  }
}

// The walk of the try that she's on, or else her own.
pub fn Visit.present_walk(self) -> read Walk {
  if @retry is some(it) { it.walk } else { @walk }
}

pub fn Visit.errand(self) -> Errand {
  spec start = setting_out(@wing, @calls, result.number)
  claim match @retry {
    some(it) => result.number == it.attempt.number
      and result.room == @calls[result.number].room
      and result.flights == it.attempt.route.size
    none => result.number == @calls.size
      and result.room == @destination
      and result.flights == @walk.history.size - flights_in(@calls)
  }

  claim solving.is_fewest(@wing, start, result.room, result.fewest)

  if @retry is some(it) {
    (number, flights) = (it.attempt.number, it.attempt.route.size)
    return Errand { number, room: @calls[number].room, flights, fewest: @calls[number].fewest }
  }

  flights = @walk.history.size - @calls.sum(it => it.flights)
  Errand { number: @calls.size, room: @destination, flights, fewest: @fewest }
}

// Walks one flight of her own walk, and returns what she finds at the end of it.
pub fn Visit.cross(edit self, flight: Flight) -> List<Discovery> {
  require @retry is none
  claim @walk.history == old @walk.history + [flight] and @wing == old @wing

  // She meets her host just when she's at the right door and the right height.
  spec has_arrived = flight.to == old @destination.landing
    and old @walk.altitude + flight.rise() == old @destination.altitude
  claim result.any(it => it is :host(_)) == has_arrived
  claim if not has_arrived { @calls == old @calls and @destination == old @destination }
  claim if has_arrived {
    @calls.last() is some(call)
      and result.has(:host(call))
      and @calls == old @calls + [call]
      and call.room == old @destination
      and call.best == call.flights
      and flights_in(@calls) == @walk.history.size
  }

  // The notebook never loses anything, and the map gains just the room whose door she comes to.
  claim every circuit in old @circuits { @circuits.has(circuit) }
  claim every room: Place {
    @rooms.has(room)
      == ((old @rooms).has(room)
        or (room == @walk.place() and @wing.towers.any(it => it.landing == flight.to)))
  }

  if not @flights.has(flight) { panic("a flight has to be one of the wing's") }
  if not @walk.cross(flight) { panic("a flight has to start where she stands") }
  spec since_last_call = (old @walk.history)[flights_in(@calls)..]
  prove @walk.history[flights_in(@calls)..] == since_last_call + [flight]
  prove @wing.carries(
    @walk.history[flights_in(@calls)..],
    setting_out(@wing, @calls, @calls.size),
    @walk.place(),
  )
  @footprints.step_to(flight.to)
  here = @walk.place()
  var found = @note(here, circuits.closed_by(@wing, @footprints))
  if here == @destination { found.push(:host(@pay_call())) }
  found
}

// Puts her where this invitation began, in place of any try that she's on.
pub fn Visit.begin_try(edit self, number: Size) {
  require number < @calls.size
  claim identical(self, Visit { ..old self, retry: @retry, attempts: @attempts })
  claim @retry is some(it) and it.attempt.number == number and it.attempt.route.is_empty()

  @leave_try()
  lead_in = @walk.history[..@calls[..number].sum(it => it.flights)]
  @retry = Retry(number, @walk.history.size, @wing.gate, lead_in)
}

pub fn Visit.leave_try(edit self) {
  claim identical(self, Visit { ..old self, retry: none, attempts: @attempts })

  if @unfinished() is some(it) and not it.route.is_empty() { @attempts.push(it) }
  @retry = none
}

// The try that she's on, unless it has reached its host.
pub fn Visit.unfinished(self) -> Attempt? {
  if @retry is some(it) and it.walk.place() != @calls[it.attempt.number].room {
    it.attempt
  } else {
    none
  }
}

// Walks one flight of a try. If it finds the host, that call has this try's count.
pub fn Visit.cross_on_try(edit self, flight: Flight) -> List<Discovery> {
  require @unfinished() is not none

  // Her own walk and its invitation stay as they were, and of her calls only a best count changes.
  claim identical(@walk, old @walk) and identical(@footprints, old @footprints)
  claim @wing == old @wing and @destination == old @destination and @fewest == old @fewest
  claim @calls.size == old @calls.size and flights_in(@calls) == flights_in(old @calls)
  claim old @retry is some(before)
    and @retry is some(now)
    and now.attempt == Attempt { ..before.attempt, route: before.attempt.route + [flight] }

  spec errand = old @errand()
  spec has_arrived = flight.to == errand.room.landing
    and (old @retry)?.walk.altitude == errand.room.altitude - flight.rise()
  claim result.any(it => it is :host(_)) == has_arrived
  claim if has_arrived {
    result.has(:host(Call { ..@calls[errand.number], flights: errand.flights + 1 }))
  }

  claim every i, call in old @calls {
    @calls[i]
      == if has_arrived and i == errand.number {
        Call { ..call, best: min(call.best, errand.flights + 1) }
      } else {
        call
      }
  }

  claim every circuit in old @circuits { @circuits.has(circuit) }
  claim every room: Place {
    @rooms.has(room)
      == ((old @rooms).has(room)
        or (room == @retry?.walk.place() and @wing.towers.any(it => it.landing == flight.to)))
  }

  @extend_try(flight)
  current = @retry else panic("she's on a try")
  (number, flights) = (current.attempt.number, current.attempt.route.size)
  proof footprints_of_a_try_are_walked(self)
  var found = @note(current.walk.place(), circuits.closed_by(@wing, current.footprints))
  if @unfinished() is none { found.push(:host(Call { ..@calls[number], flights })) }
  found
}

// Adds a flight to the try, and scores the try if that finishes it.
fn Visit.extend_try(edit self, flight: Flight) {
  proved require @unfinished() is not none
  claim identical(self, Visit { ..old self, retry: @retry, attempts: @attempts, calls: @calls })
  claim @calls.size == old @calls.size and flights_in(@calls) == flights_in(old @calls)
  claim old @retry is some(before)
    and @retry is some(now)
    and now.attempt == Attempt { ..before.attempt, route: before.attempt.route + [flight] }
    and now.walk.landing == flight.to
    and now.walk.altitude == before.walk.altitude + flight.rise()
    and every i, call in old @calls {
      @calls[i]
        == if i == now.attempt.number and now.walk.place() == call.room {
          Call { ..call, best: min(call.best, now.attempt.route.size) }
        } else {
          call
        }
    }

  if not @flights.has(flight) { panic("a flight has to be one of the wing's") }
  edit current = @retry else panic("she's on a try")
  current.cross(flight)
  number = current.attempt.number
  prove @wing.carries(
    current.attempt.route,
    setting_out(@wing, @calls, number),
    current.walk.place(),
  )
  if current.walk.place() != @calls[number].room { return }
  @attempts.push(current.attempt)
  @calls[number].best = min(@calls[number].best, current.attempt.route.size)
  prove every i in 0..=@calls.size {
    setting_out(@wing, @calls, i) == setting_out(@wing, old @calls, i)
  }

  prove @wing.carries(
    @attempts[@attempts.size - 1].route,
    setting_out(@wing, @calls, number),
    @calls[number].room,
  )
  prove every attempt in old @attempts { @attempts.has(attempt) }
}

// Each flight of a try's walk is its own, or else one of hers that led to its start.
proof fn footprints_of_a_try_are_walked(visit: Visit) {
  claim every flight: Flight {
    if visit.retry is some(it) and it.footprints.has(flight) {
      visit.wing.has(flight) and visit.has_walked(flight)
    }
  }

  if visit.retry is some(it) {
    spec lead_in = visit.way_to_start(it.attempt.number)
    prove every flight in lead_in { visit.walk.history.has(flight) }
  }
}

// Writes in the notebook where a flight has brought her, and any circuit that it closed.
fn Visit.note(edit self, here: Place, closed: Circuit?) -> List<Discovery> {
  proved require if closed is some(circuit) {
    is_ring(circuit.lap)
      and every flight in circuit.lap { @wing.has(flight) and @has_walked(flight) }
  }

  @reached = (min(@reached.0, here.altitude), max(@reached.1, here.altitude))
  if @wing.tower_at(here.landing) is not none and not @rooms.has(here) { @rooms.push(here) }
  if closed is some(circuit) and not @knows(circuit.name) {
    @circuits.push(circuit)
    return [:circuit(circuit)]
  }

  []
}

// Any lap button's route can be walked, and comes back just as much higher as the button says.
pub proof fn noted_circuits_can_be_lapped(
  visit: Visit,
  circuit: Circuit,
  turn: Turn,
  from: Landing,
) {
  require visit.circuits.has(circuit)

  claim if circuits.round_trip(visit.wing, circuit, turn, from) returns trip {
    visit.wing.allows(trip, from, from) and total_rise(trip) == circuit.rise(turn)
  }
}

pub fn Visit.stars(self) -> Int { @calls.count(it => it.has_star()) }

pub fn Visit.knows(self, circuit: Str) -> Bool { @circuits.any(it => it.name == circuit) }

fn Visit.pay_call(edit self) -> Call {
  proved require @retry is none and @walk.place() == @destination
  claim identical(self, Visit {
    ..old self,
    calls: @calls,
    destination: @destination,
    fewest: @fewest,
  })

  claim @calls == old @calls + [result] and result.room == old @destination
  claim flights_in(@calls) == @walk.history.size

  flights = @errand().flights
  call = Call { room: @destination, flights, fewest: @fewest, best: flights }
  @calls.push(call)
  @destination = invitations.nth(@wing, @calls.size).room
  @fewest = solving.fewest_flights(@wing, call.room, @destination)
  call
}
