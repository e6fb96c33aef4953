// Her visit to the wing that she's in, kept in step with the diary, and where that puts her.
import ./arriving
import ./climate
import ./own_room
import ./presses
import ./saving
import ./tally { Tally }
import ./trying
import ./visit { Visit }
import ./walking

pub var visit = saving.latest_visit()
pub live wing = @visit.wing
pub live errand = @visit.errand()
pub live is_trying = @visit.current_try is not none

// The walk that's drawn.
pub live walk = trying.shown else @visit.present().walk

pub live tally = Tally(@walk, walking.under_way)
pub live altitude = @tally.altitude
pub live weather = climate.weather_at(@altitude)

// Changes her visit, and saves it. If another tab got there first, the change is dropped, she
// follows that tab, and this returns false.
pub fn record(change: fn(edit Visit)) -> Bool {
  change(edit @visit)
  is_kept = saving.save(@visit)
  if not is_kept { follow_the_diary() }
  is_kept
}

// Puts her wherever the diary leaves off.
pub fn follow_the_diary() {
  newest = saving.latest_visit()

  // Another tab may have changed the wing, or started it over.
  is_back_to_nothing = newest.own.walk.history.is_empty() and not @visit.own.walk.history.is_empty()
  if newest.wing.name != @wing.name or is_back_to_nothing { own_room.forget() }

  // Or it may have brought her to her host.
  if newest.errand().number != @errand.number { presses.note_arrival() }
  @visit = newest
  walking.stop_at_once()
  arriving.close_welcome()
  trying.end_showing()
}

pub fn enter(name: Str) {
  if name == @wing.name { return }
  saving.choose_wing(name)
  follow_the_diary()
}

pub fn start_over() {
  saving.erase_wing(@wing.name)
  own_room.forget()
  follow_the_diary()
}
