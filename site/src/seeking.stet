// Which rooms the visitor may pick for herself.
import unicode
import ./solving
import ./stairs { Place, total_rise }
import ./wing { Tower, Wing }

pub const furthest = 200

pub type Refusal = blank | not_whole | too_far | already_there | out_of_reach(Place)

// The page writes its own minus signs as "−", so she may well copy one.
fn read_altitude(typed: Str) -> Int? { unicode.trim(typed).replace("−", "-").to_int() }

// `standing` is none while she's on a flight.
pub fn choose(wing: Wing, tower: Tower, typed: Str, standing: Place?) -> Place {
  require wing.towers.has(tower)
  claim if succeeds {
    result.landing == tower.landing and read_altitude(typed) == result.altitude
  }

  claim if succeeds { -200 <= result.altitude <= 200 and standing != result }

  // She's never left looking for a room that no stairs lead to.
  claim if succeeds { wing.has_room(result) }

  if typed.is_blank() { fail Refusal.blank }
  altitude = read_altitude(typed) else fail Refusal.not_whole
  if not (-furthest <= altitude <= furthest) { fail Refusal.too_far }
  room = Place { landing: tower.landing, altitude }
  if standing == room { fail Refusal.already_there }
  if not can_reach(wing, room) { fail Refusal.out_of_reach(room) }
  room
}

// Laps can make up any multiple of this many steps, and nothing else.
fn spacing(wing: Wing) -> Int {
  var steps = 0
  for courtyard in wing.courtyards { steps = steps.gcd(courtyard.rise()) }
  steps
}

fn can_reach(wing: Wing, room: Place) -> Bool {
  claim if result {
    any way: List<stairs.Flight> { wing.carries(way, wing.entrance(), room) }
  }

  gap = room.altitude - total_rise(wing.route(wing.gate, room.landing))

  // The search for laps would never end.
  if gap % spacing(wing) != 0 { return false }
  way = wing.way_by_laps(room.landing, solving.laps_to_rise(wing, gap))
  total_rise(way) == room.altitude
}

// The heights to offer in place of a room that's out of reach.
pub fn nearest_heights(wing: Wing, room: Place) -> List<Int> {
  steps = spacing(wing)
  var heights = List<Int>()
  for altitude in max(room.altitude - steps, -furthest)..=min(room.altitude + steps, furthest) {
    if can_reach(wing, Place { ..room, altitude }) { heights.push(altitude) }
  }

  heights
}
