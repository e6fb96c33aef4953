// A try is a second go at an invitation that she has answered. It comes in three forms:
// - A Try says which invitation it's for, and which flights she took. It's all that her visit keeps
//   once the try has ended.
// - A CurrentTry is the Try that she's on. It also has a walk of its own, so that hers can wait.
// - A SavedTry, in diary.stet, is a Try with its flights spelled as letters.
import ./stairs { Flight, Landing, Place, leads }
import ./traced_walk { TracedWalk }

// `number` is the invitation's, counted from 0, and `after` is how many flights her own walk had.
pub data Try { number: Size, after: Size, route: List<Flight> = [] }

pub type CurrentTry {
  pub readonly so_far: Try,
  // This goes on from the flights that first brought her to where the invitation began.
  pub readonly traced: TracedWalk,
}

pub fn CurrentTry.new(number: Size, after: Size, gate: Landing, lead_in: [Flight]) -> CurrentTry {
  proved require leads(lead_in, gate, lead_in.last()?.to else gate)
  claim result.so_far == Try { number, after }
  claim result.traced.walk.start == gate and result.traced.walk.history == lead_in

  var traced = TracedWalk(gate)
  for flight in lead_in { traced.cross(flight) }
  CurrentTry { so_far: Try { number, after }, traced }
}

pub fn CurrentTry.place(self) -> Place { @traced.walk.place() }

pub fn CurrentTry.cross(edit self, flight: Flight) {
  claim @so_far == Try { ..old @so_far, route: old @so_far.route + [flight] }

  @traced.cross(flight)
  @so_far.route.push(flight)
}
