// What happens at the end of a flight: it's recorded, and she's told what she has found.
import widgets/toasts
import ./calls { Call }
import ./journey
import ./own_room
import ./presses
import ./rooms { room_at }
import ./stairs { Flight }
import ./trying
import ./visit { Discovery }
import ./walking
import ./words

// The call that she's paying, for as long as its welcome is open.
pub var call: Call? = none

// Nothing walks her while a welcome is open.
tested claim if @call is not none { walking.ahead.is_empty() }

pub fn close_welcome() { @call = none }

pub fn finish(flight: Flight) {
  if trying.is_shown {
    trying.add_shown_flight(flight)
    return
  }

  var discoveries = List<Discovery>()
  if not journey.record(it => discoveries = it.cross(flight)) { return }
  for discovery in discoveries { announce(discovery) }
  if own_room.sought == journey.walk.place() { announce_her_own_room() }
}

fn announce(discovery: Discovery) {
  match discovery {
    :host(it) => {
      @call = it
      keep_her_here()
    }
    :circuit(it) => toasts.show("New circuit: {it.name}, {words.each_way(it.rise(:clockwise))}.")
  }
}

fn announce_her_own_room() {
  // A welcome says the same, and on a phone the notice would cover its button.
  if @call is none {
    toasts.show("You found {room_at(journey.wing, journey.walk.place()).resident}")
  }

  keep_her_here()
  own_room.forget()
}

// Nothing that was asked of her before she arrived, or half asked, takes her further.
fn keep_her_here() {
  walking.stop_at_once()
  presses.note_arrival()
}
