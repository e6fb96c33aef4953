// Beginning and leaving a try, and being shown its way. She stands still for each of these.
import ./arriving
import ./journey
import ./solving
import ./stairs { Flight }
import ./visit { Visit }
import ./walk { Walk }
import ./walking

// While she's shown a way, this walk is drawn in place of the try's. Her visit never hears of it.
pub var shown: Walk? = none
pub live is_shown = @shown is not none

pub fn begin(number: Size) { _ = switch_walks(it => it.begin_try(number)) }

pub fn leave() { _ = switch_walks(it => it.leave_try()) }

// The try is saved as it begins, so a reload or another tab finds her at its start.
pub fn show_the_way() {
  number = journey.errand.number
  if not switch_walks(it => it.begin_try(number)) { return }
  walking.add_route(solving.shortest_route(journey.wing, journey.walk.place(), journey.errand.room))
  @shown = journey.visit.present().walk
}

pub fn add_shown_flight(flight: Flight) { @shown = walking.continued(journey.walk, [flight]) }

pub fn end_showing() { @shown = none }

// A welcome or a shown way belongs to the walk that she leaves. Returns false if she has had to
// follow another tab instead.
fn switch_walks(change: fn(edit Visit)) -> Bool {
  arriving.close_welcome()
  end_showing()
  journey.record(change)
}
