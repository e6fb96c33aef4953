// The rooms that the visitor is asked to find.
import random
import ./stairs { Flight, Place, total_rise }
import ./wing { Wing }

// A made-up invitation is at most this many laps of each courtyard from the gate.
const most_laps = 3

// Nobody picks a height and hopes. A room's height is wherever some way round the loops ends up.
pub data Invitation { room: Place, way: List<Flight> }

// The towers take turns, so the next room is never the one that she's standing at.
pub fn nth(wing: Wing, number: Size) -> Invitation {
  claim wing.allows(result.way, wing.gate, result.room.landing)
  claim total_rise(result.way) == result.room.altitude
  claim wing.towers.any(tower => tower.landing == result.room.landing)
  claim wing.has_room(result.room)

  door = wing.towers[number % wing.towers.size].landing
  way = wing.way_by_laps(door, laps_for(wing, number))
  Invitation { room: Place { landing: door, altitude: total_rise(way) }, way }
}

fn laps_for(wing: Wing, number: Size) -> List<Int> {
  if wing.tour.get(number) is some(laps) { return laps }
  var rng = random.new(number)
  List.filled_by(wing.courtyards.size, _ => rng.below(2 * most_laps + 1) - most_laps)
}
