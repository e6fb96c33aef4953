// The moves that a key, a click or a button can ask of her within a wing.
import ./arriving
import ./circuits { Circuit, Turn }
import ./journey
import ./presses
import ./stairs { Heading, Landing, retraced }
import ./trying
import ./walking

pub type Move =
  | head(Heading)
  // This takes the place of whatever she has set out to do, while `go_on_to` comes after it.
  | go_to(Landing)
  | go_on_to(Landing)
  | lap(Circuit, Turn)
  | step_back
  | retrace_all
  | begin_try(number: Size)
  | show_the_way
  | leave_try

// Every Move comes through here, so whatever asks for one needs no guard of its own. Returns false
// if it's refused.
pub fn steer(move: Move) -> Bool {
  if presses.is_stray or not is_possible(move) { return false }
  match move {
    :head(heading) => if journey.wing.exit(walking.bound_for, heading) is some(flight) {
      walking.add_route([flight])
    }
    :go_to(landing) => {
      walking.stop_at_next_landing()
      walking.add_route(walking.route_to(landing))
    }
    :go_on_to(landing) => walking.add_route(journey.wing.route(walking.bound_for, landing))
    :lap(circuit, turn) =>
      walking.add_route(circuits.round_trip(journey.wing, circuit, turn, walking.bound_for))
    :step_back => if walking.walk_at_end.thread.last() is some(flight) {
      walking.add_route([flight.reversed()])
    }
    :retrace_all => {
      walking.stop_at_next_landing()
      walking.add_route(retraced(walking.walk_at_end.thread))
    }
    :begin_try(number) => trying.begin(number)
    :show_the_way => trying.show_the_way()
    :leave_try => trying.leave()
  }

  true
}

// A try begins or ends only while she stands still. She can't be sent anywhere while she's being
// shown the way, or under a welcome.
fn is_possible(move: Move) -> Bool {
  match move {
    :begin_try(_) | :show_the_way | :leave_try => not walking.is_walking
    else => not trying.is_shown and arriving.call is none
  }
}
