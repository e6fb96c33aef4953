// A walk, with the footprints that tell when it has closed a circuit. Her own walk is one of these,
// and so is the walk of a try.
import ./footprints { Footprints }
import ./stairs { Flight, Landing, takes }
import ./walk { Walk }

pub type TracedWalk { pub readonly walk: Walk, pub readonly footprints: Footprints }
  claim @footprints.landing() == @walk.landing
  claim every flight: Flight {
    if @footprints.has(flight) { takes(@walk.history, flight) }
  }

pub fn TracedWalk.new(gate: Landing) -> TracedWalk {
  TracedWalk { walk: Walk(gate), footprints: Footprints(gate) }
}

pub fn TracedWalk.cross(edit self, flight: Flight) {
  claim flight.from == old @walk.landing and flight.to == @walk.landing
  claim @walk.altitude == old @walk.altitude + flight.rise()
  claim @walk.history == old @walk.history + [flight] and @walk.start == old @walk.start

  if not @walk.cross(flight) { panic("a flight has to start where she stands") }
  @footprints.step_to(flight.to)
}
