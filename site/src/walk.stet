// Where the visitor has walked, and how high that has left her.
import ./stairs { Flight, Landing, Place, leads, total_rise }

pub type Walk {
  pub readonly start: Landing,
  pub readonly landing: Landing,
  pub readonly altitude: Int = 0,
  pub readonly climbed: Int = 0,
  pub readonly descended: Int = 0,
  // Every flight that she has taken, in order.
  pub readonly history: List<Flight> = [],
  // The thread that she pays out behind her. Going back along it winds it in.
  pub readonly thread: List<Flight> = [],
}
  claim @altitude == @climbed - @descended
  claim @climbed == @history.sum(flight => max(flight.rise(), 0))
  claim @descended == @history.sum(flight => max(-flight.rise(), 0))
  claim @altitude == total_rise(@history)
  // She never gets anywhere but by walking.
  claim leads(@history, @start, @landing)
  // She's never lost: winding in all of the thread leaves her at the start, at altitude 0.
  claim leads(@thread, @start, @landing) and total_rise(@thread) == @altitude
  claim every flight in @thread { @history.has(flight) }

pub fn Walk.new(start: Landing) -> Walk { Walk { start, landing: start } }

pub fn Walk.place(self) -> Place { Place { landing: @landing, altitude: @altitude } }

// The lowest and the highest that she has been.
pub fn Walk.range(self) -> (Int, Int) {
  var altitude = 0, lowest = 0, highest = 0
  for flight in @history {
    altitude += flight.rise()
    lowest = min(lowest, altitude)
    highest = max(highest, altitude)
  }

  (lowest, highest)
}

// Returns false if the flight doesn't start where she stands.
pub fn Walk.cross(edit self, flight: Flight) -> Bool {
  claim result == (flight.from == old @landing)
  claim if not result { identical(self, old self) }
  claim if result { @history == old @history + [flight] and @start == old @start }
  claim if result {
    @landing == flight.to and @altitude == old @altitude + flight.rise()
  }

  // Only going back along the thread's last flight winds it in.
  spec paid_out = old @thread
  claim if result {
    @thread
      == if paid_out.last() == flight.reversed() {
        paid_out[..paid_out.size - 1]
      } else {
        paid_out + [flight]
      }
  }

  if flight.from != @landing { return false }
  rise = flight.rise()
  if rise > 0 { @climbed += rise } else { @descended -= rise }
  @altitude += rise
  @landing = flight.to
  @history.push(flight)
  if @thread.last() == flight.reversed() { _ = @thread.pop() } else { @thread.push(flight) }
  true
}
