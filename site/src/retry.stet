// A second try at an invitation that she has answered. It has a walk of its own, so hers can wait.
import ./footprints { Footprints }
import ./stairs { Flight, Landing, leads, takes }
import ./walk { Walk }

// `number` is the invitation's, counted from 0, and `after` is how many flights her own walk had.
pub data Attempt { number: Size, after: Size, route: List<Flight> = [] }

pub type Retry {
  pub readonly attempt: Attempt,
  // These go on from the flights that first brought her to where the invitation began.
  pub readonly walk: Walk,
  pub readonly footprints: Footprints,
}
  claim @footprints.landing() == @walk.landing
  claim every flight: Flight {
    if @footprints.has(flight) { takes(@walk.history, flight) }
  }

pub fn Retry.new(number: Size, after: Size, gate: Landing, lead_in: [Flight]) -> Retry {
  proved require leads(lead_in, gate, lead_in.last()?.to else gate)
  claim result.attempt == Attempt { number, after }
  claim result.walk.start == gate and result.walk.history == lead_in

  var retry = Retry {
    attempt: Attempt { number, after },
    walk: Walk(gate),
    footprints: Footprints(gate),
  }

  for flight in lead_in { retry.follow(flight) }
  retry
}

pub fn Retry.cross(edit self, flight: Flight) {
  claim @attempt == Attempt { ..old @attempt, route: old @attempt.route + [flight] }
  claim flight.from == old @walk.landing and flight.to == @walk.landing
  claim @walk.altitude == old @walk.altitude + flight.rise()
  claim @walk.history == old @walk.history + [flight] and @walk.start == old @walk.start

  @follow(flight)
  @attempt.route.push(flight)
}

fn Retry.follow(edit self, flight: Flight) {
  if not @walk.cross(flight) { panic("a flight has to start where she stands") }
  @footprints.step_to(flight.to)
}
