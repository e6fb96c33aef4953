// The visitor's state, and every way to move her.
import storage
import widgets/toasts
import ./circuits { Circuit, Turn }
import ./climate
import ./diary { Diary, Tries }
import ./plans { wings }
import ./presses
import ./rooms { room_at }
import ./seeking
import ./solving
import ./stairs { Flight, Heading, Landing, Place, retraced }
import ./stride { Stride }
import ./tally { Tally }
import ./treads { floor_of }
import ./visit { Call, Discovery, Visit }
import ./walk { Walk }
import ./wing { Tower, Wing }
import ./words { signed }

// In parts of a pace each second. She hurries when she has far to go.
const strolling_speed = 190.0
const hurry_per_flight = 30.0
const top_speed = 640.0

live saved = storage.slot("diary", Diary {}, on.outside_change: resume())

// Whether this tab's latest save failed, for any reason.
pub live is_unsaved = @saved.has_failed

pub var visit = @saved.value.visit_to(saved_wing())
pub live wing = @visit.wing

// While she's shown a way, this walk is drawn in place of the try's, and nothing else hears of it.
var shown: Walk? = none
pub live is_shown = @shown is not none

pub live walk = @shown else @visit.present_walk()
pub live errand = @visit.errand()
pub live is_trying = @visit.retry is not none

// The flights that she has yet to finish, and how far she has gone along the first.
pub var ahead: List<Flight> = []
var gone = 0.0
pub var faces_left = false

// The call that she's paying, until she takes her leave.
pub var call: Call? = none

// Nothing walks her while a welcome is open.
tested claim if @call is not none { @ahead.is_empty() }

// The room that she has picked for herself. It's kept out of her visit, so it's never saved, and
// can't change a call or a count.
pub var sought: Place? = none

live under_way = @ahead.first().map(flight => Stride { flight, gone: @gone })
pub live is_walking = not @ahead.is_empty()
pub live is_at_a_door = not @is_walking and @wing.tower_at(@walk.landing) is not none

// Where she'll be when she stops.
pub live walk_at_end = continued(@walk, @ahead)
pub live bound_for = @walk_at_end.landing

pub live tally = Tally(@walk, @under_way)
pub live altitude = @tally.altitude
pub live weather = climate.weather_at(@altitude)

pub live feet = @under_way.map(it => it.feet()) else standing_on(@walk.landing)

fn standing_on(landing: Landing) -> (F64, F64) {
  middle = floor_of(landing).middle()
  (F64(middle.x), F64(middle.y))
}

fn continued(take so_far: Walk, route: [Flight]) -> Walk {
  for flight in route {
    if not so_far.cross(flight) { panic("the flights ahead lead on from where she stands") }
  }

  so_far
}

fn saved_wing() -> Wing {
  wings.first_where(it => it.name == @saved.value.wing) else wings[0]
}

pub fn visit_to(other: Wing) -> Visit { @saved.value.visit_to(other) }

// Puts her wherever the diary leaves off.
fn resume() {
  newest = @saved.value.visit_to(saved_wing())

  // Another tab may have changed the wing, or started it over.
  is_back_to_nothing = newest.walk.history.is_empty() and not @visit.walk.history.is_empty()
  if newest.wing.name != @wing.name or is_back_to_nothing { forget_room() }

  // Or it may have brought her to her host.
  if newest.errand().number != @errand.number { presses.note_arrival() }
  @visit = newest
  @ahead.clear()
  @gone = 0.0
  @call = none
  @shown = none
}

// Returns false, and saves nothing, if another tab has saved something that this one hadn't heard.
fn save_walk() -> Bool {
  (known, name) = (@saved.value, @wing.name)
  (trail, tries) = (diary.spell(@visit.walk.history), diary.tries_of(@visit))
  @saved.change(newest => {
    if newest != known { return false }
    newest.trails[name] = trail
    newest.tries[name] = tries
    true
  })
}

pub fn enter(name: Str) {
  if name == @wing.name { return }
  @saved.change(it => it.wing = name)
  resume()
}

pub fn start_over() {
  name = @wing.name
  @saved.change(it => {
    it.trails[name] = ""
    it.tries[name] = Tries {}
  })

  forget_room()
  resume()
}

pub fn seek(tower: Tower, altitude: Str) {
  standing = if @is_walking { none } else { some(@walk.place()) }
  @sought = seeking.choose(@wing, tower, altitude, standing)
}

pub fn forget_room() { @sought = none }

pub fn begin_try(number: Size) {
  if @is_walking { return }
  @visit.begin_try(number)
  _ = settle()
}

// The try is saved as it begins, so a reload or another tab finds her at its start.
pub fn show_the_way() {
  if @is_walking { return }
  number = @errand.number
  @visit.begin_try(number)
  if not settle() { return }
  @ahead = solving.shortest_route(@wing, @walk.place(), @errand.room)
  @shown = @visit.present_walk()
}

pub fn leave_try() {
  if @is_walking { return }
  @visit.leave_try()
  _ = settle()
}

// Saves a try's beginning or end. Returns false if she has had to follow another tab instead.
fn settle() -> Bool {
  @call = none
  @shown = none
  is_saved = save_walk()
  if not is_saved { resume() }
  is_saved
}

// She always finishes the flight that she's on, so a new route starts from the end of it.
pub fn route_to(landing: Landing) -> List<Flight> {
  @wing.route(@ahead.first()?.to else @walk.landing, landing)
}

pub fn stop() { @ahead.truncate(1) }

fn can_be_steered() -> Bool { not @is_shown and @call is none and not presses.is_stray }

// Every move that she's asked to make comes through here.
fn set_out(route: [Flight]) {
  if can_be_steered() { @ahead.extend(route) }
}

pub fn go_to(landing: Landing) {
  if not can_be_steered() { return }
  stop()
  go_on_to(landing)
}

// Goes there after whatever she has already set out to do.
pub fn go_on_to(landing: Landing) { set_out(@wing.route(@bound_for, landing)) }

pub fn head(heading: Heading) {
  if @wing.exit(@bound_for, heading) is some(flight) { set_out([flight]) }
}

pub fn lap(circuit: Circuit, turn: Turn) {
  set_out(circuits.round_trip(@wing, circuit, turn, @bound_for))
}

pub fn step_back() {
  if @walk_at_end.thread.last() is some(flight) { set_out([flight.reversed()]) }
}

pub fn retrace_all() {
  if not can_be_steered() { return }
  stop()
  set_out(retraced(@walk_at_end.thread))
}

pub fn take_leave() { @call = none }

task keep_walking {
  run while @is_walking

  var last_frame = await Window.next_frame()
  loop {
    now = await Window.next_frame()

    // A hidden tab gets no frames, and she waits for it to be shown again.
    advance(min(now - last_frame, 100.0) / 1000.0)
    last_frame = now
  }
}

fn advance(seconds: F64) {
  flight = @ahead.first() else return
  @faces_left = flight.heading() is :south | :west
  @gone += seconds * min(strolling_speed + hurry_per_flight * F64(@ahead.size), top_speed)
  if @gone < stride.length(flight) { return }
  @gone = 0.0
  _ = @ahead.remove(0)
  if @wing.tower_at(flight.to) is some(tower) { @faces_left = tower.stands == :to_the_west }
  if @is_shown {
    @shown = continued(@walk, [flight])
    return
  }

  discoveries = if @is_trying { @visit.cross_on_try(flight) } else { @visit.cross(flight) }
  if save_walk() {
    for discovery in discoveries { announce(discovery) }
    if @sought == @walk.place() { stop_at_her_room() }
  } else {
    resume()
  }
}

fn stop_at_her_room() {
  // A welcome says the same, and on a phone the notice would cover its button.
  if @call is none {
    toasts.show("You found {room_at(@wing, @walk.place()).resident}")
  }

  halt()
  forget_room()
}

// Nothing that was asked of her before she arrived, or half asked, takes her further.
fn halt() {
  @ahead.clear()
  presses.note_arrival()
}

fn announce(discovery: Discovery) {
  match discovery {
    :host(it) => {
      @call = it
      halt()
    }
    :circuit(it) => toasts.show("New circuit: {it.name}, {words.each_way(it.rise(:clockwise))}.")
  }
}
