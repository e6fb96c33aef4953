// The visitor's state.
import storage
import widgets/toasts
import ./climate
import ./diary { Diary, Tries }
import ./plans { wings }
import ./presses
import ./rooms { room_at }
import ./seeking
import ./solving
import ./stairs { Flight, Place }
import ./tally { Tally }
import ./visit { Call, Discovery, Visit }
import ./walk { Walk }
import ./walking
import ./wing { Tower, Wing }
import ./words

live saved = storage.slot("diary", Diary {}, on.outside_change: resume())

// Whether this tab's latest save failed, for any reason.
pub live is_unsaved = @saved.has_failed

pub var visit = @saved.value.visit_to(saved_wing())
pub live wing = @visit.wing

// While she's shown a way, this walk is drawn in place of the try's, and nothing else hears of it.
var shown: Walk? = none
pub live is_shown = @shown is not none

pub live walk = @shown else @visit.present_walk()
pub live errand = @visit.errand()
pub live is_trying = @visit.retry is not none

// The call that she's paying, until she takes her leave.
pub var call: Call? = none

// Nothing walks her while a welcome is open.
tested claim if @call is not none { walking.ahead.is_empty() }

// The room that she has picked for herself. It's kept out of her visit, so it's never saved, and
// can't change a call or a count.
pub var sought: Place? = none

pub live tally = Tally(@walk, walking.under_way)
pub live altitude = @tally.altitude
pub live weather = climate.weather_at(@altitude)

fn saved_wing() -> Wing {
  wings.first_where(it => it.name == @saved.value.wing) else wings[0]
}

pub fn visit_to(other: Wing) -> Visit { @saved.value.visit_to(other) }

// Puts her wherever the diary leaves off.
fn resume() {
  newest = @saved.value.visit_to(saved_wing())

  // Another tab may have changed the wing, or started it over.
  is_back_to_nothing = newest.walk.history.is_empty() and not @visit.walk.history.is_empty()
  if newest.wing.name != @wing.name or is_back_to_nothing { forget_room() }

  // Or it may have brought her to her host.
  if newest.errand().number != @errand.number { presses.note_arrival() }
  @visit = newest
  walking.stop_at_once()
  @call = none
  @shown = none
}

// Returns false, and saves nothing, if another tab has saved something that this one hadn't heard.
fn save_walk() -> Bool {
  (known, name) = (@saved.value, @wing.name)
  (trail, tries) = (diary.spell(@visit.walk.history), diary.tries_of(@visit))
  @saved.change(newest => {
    if newest != known { return false }
    newest.trails[name] = trail
    newest.tries[name] = tries
    true
  })
}

pub fn enter(name: Str) {
  if name == @wing.name { return }
  @saved.change(it => it.wing = name)
  resume()
}

pub fn start_over() {
  name = @wing.name
  @saved.change(it => {
    it.trails[name] = ""
    it.tries[name] = Tries {}
  })

  forget_room()
  resume()
}

pub fn seek(tower: Tower, altitude: Str) {
  standing = if walking.is_walking { none } else { some(@walk.place()) }
  @sought = seeking.choose(@wing, tower, altitude, standing)
}

pub fn forget_room() { @sought = none }

pub fn begin_try(number: Size) {
  @visit.begin_try(number)
  _ = settle()
}

// The try is saved as it begins, so a reload or another tab finds her at its start.
pub fn show_the_way() {
  number = @errand.number
  @visit.begin_try(number)
  if not settle() { return }
  walking.add_route(solving.shortest_route(@wing, @walk.place(), @errand.room))
  @shown = @visit.present_walk()
}

pub fn leave_try() {
  @visit.leave_try()
  _ = settle()
}

// Saves a try's beginning or end. Returns false if she has had to follow another tab instead.
fn settle() -> Bool {
  @call = none
  @shown = none
  is_saved = save_walk()
  if not is_saved { resume() }
  is_saved
}

pub fn take_leave() { @call = none }

pub fn finish(flight: Flight) {
  if @is_shown {
    @shown = walking.continued(@walk, [flight])
    return
  }

  discoveries = if @is_trying { @visit.cross_on_try(flight) } else { @visit.cross(flight) }
  if save_walk() {
    for discovery in discoveries { announce(discovery) }
    if @sought == @walk.place() { stop_at_her_room() }
  } else {
    resume()
  }
}

fn stop_at_her_room() {
  // A welcome says the same, and on a phone the notice would cover its button.
  if @call is none {
    toasts.show("You found {room_at(@wing, @walk.place()).resident}")
  }

  halt()
  forget_room()
}

// Nothing that was asked of her before she arrived, or half asked, takes her further.
fn halt() {
  walking.stop_at_once()
  presses.note_arrival()
}

fn announce(discovery: Discovery) {
  match discovery {
    :host(it) => {
      @call = it
      halt()
    }
    :circuit(it) => toasts.show("New circuit: {it.name}, {words.each_way(it.rise(:clockwise))}.")
  }
}
