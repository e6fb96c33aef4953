// The flights that she has yet to finish, and her progress along them from frame to frame.
import ./arriving
import ./journey
import ./stairs { Flight, Landing }
import ./stride { Stride }
import ./treads { floor_of }
import ./walk { Walk }

// In parts of a pace each second. She hurries when she has far to go.
const strolling_speed = 190.0
const hurry_per_flight = 30.0
const top_speed = 640.0

// The flights that she has yet to finish, and how far she has gone along the first.
pub var ahead: List<Flight> = []
var gone = 0.0
pub var faces_left = false

pub live under_way = @ahead.first().map(flight => Stride { flight, gone: @gone })
pub live is_walking = not @ahead.is_empty()
pub live is_at_a_door = not @is_walking and journey.wing.tower_at(journey.walk.landing) is not none

// Where she'll be when she stops.
pub live walk_at_end = continued(journey.walk, @ahead)
pub live bound_for = @walk_at_end.landing

pub live feet = @under_way.map(it => it.feet()) else standing_on(journey.walk.landing)

fn standing_on(landing: Landing) -> (F64, F64) {
  middle = floor_of(landing).middle()
  (F64(middle.x), F64(middle.y))
}

pub fn continued(take so_far: Walk, route: [Flight]) -> Walk {
  for flight in route {
    if not so_far.cross(flight) { panic("the flights ahead lead on from where she stands") }
  }

  so_far
}

// She always finishes the flight that she's on, so a new route starts from the end of it.
pub fn route_to(landing: Landing) -> List<Flight> {
  journey.wing.route(@ahead.first()?.to else journey.walk.landing, landing)
}

// She takes this route after whatever she has already set out to do.
pub fn add_route(route: [Flight]) { @ahead.extend(route) }

pub fn stop_at_next_landing() { @ahead.truncate(1) }

// This drops even the flight that she's on, so it's only for when she has arrived or is put
// somewhere else.
pub fn stop_at_once() {
  @ahead.clear()
  @gone = 0.0
}

task keep_walking {
  run while @is_walking

  var last_frame = await Window.next_frame()
  loop {
    now = await Window.next_frame()

    // A hidden tab gets no frames, and she waits for it to be shown again.
    seconds = min(now - last_frame, 100.0) / 1000.0
    if advance(seconds) is some(flight) { arriving.finish(flight) }
    last_frame = now
  }
}

// Moves her along the flight that she's on, and returns it if she has come to its end.
fn advance(seconds: F64) -> Flight? {
  flight = try @ahead.first()
  @gone += seconds * min(strolling_speed + hurry_per_flight * F64(@ahead.size), top_speed)
  has_ended = @gone >= stride.length(flight)
  @faces_left = should_face_left(flight, has_ended)
  if not has_ended { return none }
  @gone = 0.0
  @ahead.remove(0)
}

// She faces the way that she's going, and then any door that she has come to.
fn should_face_left(flight: Flight, has_ended: Bool) -> Bool {
  if has_ended and journey.wing.tower_at(flight.to) is some(tower) {
    tower.stands == :to_the_west
  } else {
    flight.heading() is :south | :west
  }
}
