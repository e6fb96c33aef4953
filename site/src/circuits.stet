// A circuit is a way round one or more courtyards. The visitor learns its rise by walking it.
import ./footprints { Footprints }
import ./stairs { Flight, Landing, is_ring, leads, retraced, total_rise }
import ./wing { Courtyard, Wing }
import ./words

// The lap is clockwise, whichever way she first went round.
pub data Circuit { key name: Text, lap: List<Flight> }

pub type Turn = clockwise | counterclockwise

pub fn Circuit.rise(self, turn: Turn) -> Int {
  if turn == :clockwise { total_rise(@lap) } else { -total_rise(@lap) }
}

spec fn is_closed(lap: [Flight]) -> Bool { lap.size > 0 and leads(lap, lap[0].from, lap[0].from) }

// The circuit that her last flight has just closed, if there is one.
pub fn closed_by(wing: Wing, footprints: Footprints) -> Circuit? {
  claim if result is some(circuit) { is_ring(circuit.lap) }

  // She has walked every flight of it.
  claim if result is some(circuit) {
    every flight in circuit.lap { footprints.has(flight) }
  }

  loop_walked = try footprints.last_loop()
  inside = wing.courtyards.filter(courtyard => goes_round(loop_walked, courtyard))
  if inside.is_empty() { return none }
  Circuit {
    name: words.courts(inside.map(courtyard => courtyard.name)),
    lap: if is_clockwise(loop_walked) { loop_walked } else { retraced(loop_walked) },
  }
}

// The shoelace formula gives the area, whose sign says which way the lap turns.
fn is_clockwise(lap: [Flight]) -> Bool {
  lap.sum(it => it.from.east * it.to.south - it.to.east * it.from.south) > 0
}

// A line that goes east from inside a lap crosses it an odd number of times.
fn goes_round(lap: [Flight], courtyard: Courtyard) -> Bool {
  east = courtyard.ring.sum(it => it.east) / courtyard.ring.size
  south = courtyard.ring.sum(it => it.south) / courtyard.ring.size
  crossings = lap.count(
    it => (it.from.south > south) != (it.to.south > south) and it.from.east + it.to.east > 2 * east
  )
  crossings % 2 == 1
}

// A route that goes to the circuit, once round it, and back the way it came. Going there and coming
// back cancel, so it can be taken from anywhere.
pub fn round_trip(wing: Wing, circuit: Circuit, turn: Turn, from: Landing) -> List<Flight> {
  claim total_rise(result) == circuit.rise(turn)
  claim if is_closed(circuit.lap) { leads(result, from, from) }
  claim if every flight in circuit.lap { wing.has(flight) } {
    every flight in result { wing.has(flight) }
  }

  (entry, there) = nearest_entry(wing, circuit.lap, from)
  lap = circuit.lap[entry..] + circuit.lap[..entry]
  there + (if turn == :clockwise { lap } else { retraced(lap) }) + retraced(there)
}

// Which of the lap's flights to begin with, and the way to it.
fn nearest_entry(wing: Wing, lap: [Flight], from: Landing) -> (Int, List<Flight>) {
  entries = List.filled_by(lap.size, i => (Int(i), wing.route(from, lap[i].from)))
  entries.min_by(entry => entry.1.size) else panic("a lap has flights")
}
