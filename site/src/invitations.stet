// The rooms that the visitor is asked to find.
import random
import ./stairs { Flight, Landing, Place, retraced, total_rise }
import ./wing { Courtyard, Wing }

// A made-up invitation is at most this many laps of each courtyard from the gate.
const most_laps = 3

// Nobody picks a height and hopes. A room's height is wherever some way round the loops ends up.
pub data Invitation { room: Place, way: List<Flight> }

// The towers take turns, so the next room is never the one that she's standing at.
pub fn nth(wing: Wing, number: Size) -> Invitation {
  claim wing.allows(result.way, wing.gate, result.room.landing)
  claim total_rise(result.way) == result.room.altitude
  claim wing.towers.any(tower => tower.landing == result.room.landing)
  claim wing.has_room(result.room)

  door = wing.towers[number % wing.towers.size].landing
  way = way_to(wing, door, laps_for(wing, number))
  Invitation { room: Place { landing: door, altitude: total_rise(way) }, way }
}

fn laps_for(wing: Wing, number: Size) -> List<Int> {
  if wing.tour.get(number) is some(laps) { return laps }
  var rng = random.new(number)
  List.filled_by(wing.courtyards.size, _ => rng.below(2 * most_laps + 1) - most_laps)
}

// A route from the gate to this door, by so many clockwise laps of each courtyard.
pub fn way_to(wing: Wing, door: Landing, laps: [Int]) -> List<Flight> {
  claim wing.allows(result, wing.gate, door)

  var way = List<Flight>()
  for i, courtyard in wing.courtyards {
    invariant wing.allows(way, wing.gate, wing.gate)

    trip = lap_from_gate(wing, courtyard, laps[i] > 0)
    for _ in 0..laps[i].abs() { way.extend(trip) }
  }

  way + wing.route(wing.gate, door)
}

fn lap_from_gate(wing: Wing, courtyard: Courtyard, is_clockwise: Bool) -> List<Flight> {
  proved require wing.courtyards.has(courtyard)
  claim wing.allows(result, wing.gate, wing.gate)

  there = wing.route(wing.gate, courtyard.ring[0])
  trip = there + courtyard.lap() + retraced(there)
  if is_clockwise { trip } else { retraced(trip) }
}
