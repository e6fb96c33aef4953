// All that the visitor has done in one wing: her own walk, her calls, her tries and her findings.
// This keeps them in step. visit_proof.stet has what follows from its claims.
import ./calls {
  Call, Errand, are_judged_fairly, flights_in, have_earned_bests, is_scored, setting_out,
}
import ./circuits { Circuit, Turn }
import ./findings { Findings }
import ./invitations
import ./solving
import ./stairs { Flight, Landing, Place, is_ring, takes, total_rise }
import ./traced_walk { TracedWalk }
import ./tries { CurrentTry, Try }
import ./wing { Wing }

part visit_proof

pub type Visit {
  pub readonly wing: Wing,
  // The wing's flights are listed just once, since each one that she takes is looked up.
  flights: List<Flight>,
  // Her own walk, which waits while she's on a try.
  pub readonly own: TracedWalk,
  pub readonly destination: Place,
  // The fewest flights to her destination, from where she got its invitation.
  fewest: Int,
  pub readonly calls: List<Call> = [],
  // A try that has reached its host stays here until she leaves it.
  pub readonly current_try: CurrentTry? = none,
  // The tries that she has finished or given up, oldest first.
  pub readonly ended_tries: List<Try> = [],
  pub readonly findings: Findings,
}
  claim every flight: Flight { @flights.has(flight) == @wing.has(flight) }
  // She got where she is from the gate, by the wing's own flights, and her thread lies along them.
  claim @own.walk.start == @wing.gate
  claim @wing.carries(@own.walk.history, @wing.entrance(), @own.walk.place())
  claim @wing.carries(@own.walk.thread, @wing.entrance(), @own.walk.place())
  // Each circuit in the notebook is a ring of the wing's flights, all of which she has walked.
  claim every circuit in @findings.circuits {
    is_ring(circuit.lap)
      and every flight in circuit.lap { @wing.has(flight) and @has_walked(flight) }
  }
  // However many calls she has paid, she's invited to a room that can be reached.
  claim @wing.has_room(@destination)
  claim solving.is_fewest(@wing, setting_out(@wing, @calls, @calls.size), @destination, @fewest)
  // The flights that no call has counted yet are those that she has taken since the last one.
  claim 0 <= flights_in(@calls) <= @own.walk.history.size
  claim @wing.carries(
    @own.walk.history[flights_in(@calls)..],
    setting_out(@wing, @calls, @calls.size),
    @own.walk.place(),
  )
  claim are_judged_fairly(@wing, @calls)
  // A try goes on from her walk as it was when the invitation began, by the wing's own flights.
  claim if @current_try is some(it) {
    it.so_far.number < @calls.size
      and it.traced.walk.history == @way_to_start(it.so_far.number) + it.so_far.route
      and it.traced.walk.start == @wing.gate
      and @wing.carries(it.traced.walk.thread, @wing.entrance(), it.place())
      and @wing.carries(it.so_far.route, setting_out(@wing, @calls, it.so_far.number), it.place())
      and if it.place() == @calls[it.so_far.number].room {
        it.so_far.route.is_empty() or @ended_tries.has(it.so_far)
      }
  }
  claim every number in 0..=@calls.size {
    0 <= flights_in(@calls[..number]) <= @own.walk.history.size
      and @wing.carries(@way_to_start(number), @wing.entrance(), setting_out(@wing, @calls, number))
  }
  claim have_earned_bests(@wing, @calls, @ended_tries)
  // Nothing that she does ever takes a star away.
  claim every method {
    every i, call in old @calls {
      if call.has_star() { i < @calls.size and @calls[i].has_star() }
    }
  }

spec fn Visit.has_walked(self, flight: Flight) -> Bool {
  takes(@own.walk.history, flight)
    or (@current_try is some(it) and takes(it.so_far.route, flight))
    or any ended in @ended_tries { takes(ended.route, flight) }
}

// Her own walk, up to where she got the invitation with this number.
spec fn Visit.way_to_start(self, number: Int) -> [Flight] {
  @own.walk.history[..flights_in(@calls[..number])]
}

pub type Discovery = circuit(Circuit) | host(Call)

pub fn Visit.new(wing: Wing) -> Visit {
  claim result.own.walk.history.is_empty()

  destination = invitations.nth(wing, 0).room
  Visit {
    wing,
    flights: wing.flights(),
    own: TracedWalk(wing.gate),
    destination,
    fewest: solving.fewest_flights(wing, wing.entrance(), destination),
    findings: Findings(),
  }
}

// The walk of the try that she's on, or else her own.
pub fn Visit.present(self) -> read TracedWalk {
  if @current_try is some(it) { it.traced } else { @own }
}

pub fn Visit.errand(self) -> Errand {
  spec start = setting_out(@wing, @calls, result.number)
  claim match @current_try {
    some(it) => result.number == it.so_far.number
      and result.room == @calls[result.number].room
      and result.flights == it.so_far.route.size
    none => result.number == @calls.size
      and result.room == @destination
      and result.flights == @own.walk.history.size - flights_in(@calls)
  }

  claim solving.is_fewest(@wing, start, result.room, result.fewest)

  if @current_try is some(it) {
    (number, flights) = (it.so_far.number, it.so_far.route.size)
    return Errand { number, room: @calls[number].room, flights, fewest: @calls[number].fewest }
  }

  flights = @own.walk.history.size - @calls.sum(it => it.flights)
  Errand { number: @calls.size, room: @destination, flights, fewest: @fewest }
}

pub fn Visit.stars(self) -> Int { @calls.count(it => it.has_star()) }

// Puts her where this invitation began, in place of any try that she's on.
pub fn Visit.begin_try(edit self, number: Size) {
  require number < @calls.size
  claim identical(self, Visit { ..old self, current_try: @current_try, ended_tries: @ended_tries })
  claim @current_try is some(it) and it.so_far.number == number and it.so_far.route.is_empty()

  @leave_try()
  lead_in = @own.walk.history[..@calls[..number].sum(it => it.flights)]
  @current_try = CurrentTry(number, @own.walk.history.size, @wing.gate, lead_in)
}

pub fn Visit.leave_try(edit self) {
  claim identical(self, Visit { ..old self, current_try: none, ended_tries: @ended_tries })

  if @unfinished_try() is some(it) and not it.route.is_empty() { @ended_tries.push(it) }
  @current_try = none
}

// The try that she's on, unless it has reached its host.
pub fn Visit.unfinished_try(self) -> Try? {
  if @current_try is some(it) and it.place() != @calls[it.so_far.number].room {
    it.so_far
  } else {
    none
  }
}

// Walks one flight, on the try that she's on or else on her own walk, and returns what she finds at
// the end of it. If that's the host of a try, the call has that try's count.
pub fn Visit.cross(edit self, flight: Flight) -> List<Discovery> {
  require @current_try is none or @unfinished_try() is not none
  claim @wing == old @wing

  // She meets her host just when she's at the right door and the right height.
  spec errand = old @errand()
  spec left_at = (old @current_try)?.traced.walk.altitude else old @own.walk.altitude
  spec altitude = left_at + flight.rise()
  spec has_arrived = flight.to == errand.room.landing and altitude == errand.room.altitude
  claim result.any(it => it is :host(_)) == has_arrived

  // Outside a try, the flight goes on her own walk, and meeting her host adds a call.
  claim if old @current_try is none {
    @current_try is none
      and @own.walk.history == old @own.walk.history + [flight]
      and if has_arrived {
        @calls.last() is some(call)
          and result.has(:host(call))
          and @calls == old @calls + [call]
          and call.room == old @destination
          and call.best == call.flights
          and flights_in(@calls) == @own.walk.history.size
      } else {
        @calls == old @calls and @destination == old @destination
      }
  }

  // In a try, it goes on the try, and her own walk and its invitation stay as they were.
  claim if old @current_try is some(before) {
    @current_try is some(now)
      and now.so_far == Try { ..before.so_far, route: before.so_far.route + [flight] }
      and identical(@own, old @own)
      and @destination == old @destination
      and @fewest == old @fewest
      and flights_in(@calls) == flights_in(old @calls)
      and is_scored(old @calls, @calls, errand, has_arrived)
      and if has_arrived {
        result.has(:host(Call { ..@calls[errand.number], flights: errand.flights + 1 }))
      }
  }

  // The notebook never loses anything, and the map gains just the room whose door she comes to.
  claim @findings.follow_from(old @findings, @wing, flight.to, altitude)

  if not @flights.has(flight) { panic("a flight has to be one of the wing's") }
  met = if @current_try is none { @extend_own_walk(flight) } else { @extend_try(flight) }
  prove (met is not none) == has_arrived and identical(@findings, old @findings)
  prove @present().walk.landing == flight.to and @present().walk.altitude == altitude
  var found = @take_notes()
  if met is some(call) { found.push(:host(call)) }
  found
}

// Returns the call, if the flight brings her to her host.
fn Visit.extend_own_walk(edit self, flight: Flight) -> Call? {
  proved require @current_try is none and @wing.has(flight)

  @own.cross(flight)
  spec since_last_call = (old @own.walk.history)[flights_in(@calls)..]
  prove @own.walk.history[flights_in(@calls)..] == since_last_call + [flight]
  prove @wing.carries(
    @own.walk.history[flights_in(@calls)..],
    setting_out(@wing, @calls, @calls.size),
    @own.walk.place(),
  )
  if @own.walk.place() == @destination { @pay_call() } else { none }
}

fn Visit.pay_call(edit self) -> Call {
  proved require @current_try is none and @own.walk.place() == @destination
  claim identical(self, Visit {
    ..old self,
    calls: @calls,
    destination: @destination,
    fewest: @fewest,
  })

  claim @calls == old @calls + [result] and result.room == old @destination
  claim flights_in(@calls) == @own.walk.history.size

  flights = @errand().flights
  call = Call { room: @destination, flights, fewest: @fewest, best: flights }
  @calls.push(call)
  @destination = invitations.nth(@wing, @calls.size).room
  @fewest = solving.fewest_flights(@wing, call.room, @destination)
  call
}

// If the flight finishes the try, this scores it, and returns the call with this try's count.
fn Visit.extend_try(edit self, flight: Flight) -> Call? {
  proved require @unfinished_try() is not none and @wing.has(flight)

  edit current = @current_try else panic("she's on a try")
  current.cross(flight)
  (number, flights) = (current.so_far.number, current.so_far.route.size)
  prove @wing.carries(current.so_far.route, setting_out(@wing, @calls, number), current.place())
  if current.place() != @calls[number].room { return none }
  @ended_tries.push(current.so_far)
  @calls[number].best = min(@calls[number].best, flights)
  prove every i in 0..=@calls.size {
    setting_out(@wing, @calls, i) == setting_out(@wing, old @calls, i)
  }

  prove @wing.carries(
    @ended_tries[@ended_tries.size - 1].route,
    setting_out(@wing, @calls, number),
    @calls[number].room,
  )
  prove every ended in old @ended_tries { @ended_tries.has(ended) }
  Call { ..@calls[number], flights }
}

// Writes in the notebook where she is, and any new circuit that her last flight closed.
fn Visit.take_notes(edit self) -> List<Discovery> {
  claim identical(self, Visit { ..old self, findings: @findings })
  claim not result.any(it => it is :host(_))
  spec here = old @present().walk.place()
  claim @findings.follow_from(old @findings, @wing, here.landing, here.altitude)

  proof footprints_are_walked(self)
  @findings.note_place(@wing, @present().walk.place())
  circuit = circuits.closed_by(@wing, @present().footprints) else return []
  if @findings.note_circuit(circuit) { [:circuit(circuit)] } else { [] }
}
