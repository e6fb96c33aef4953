// What her notebook holds. It's the same whether she found a thing on her own walk or on a try.
import ./circuits { Circuit }
import ./stairs { Landing, Place }
import ./wing { Wing }

pub type Findings {
  pub readonly circuits: List<Circuit> = [],
  // Each room whose door she has come to, in the order that she found them.
  pub readonly rooms: List<Place> = [],
  // The lowest and the highest that she has been.
  pub readonly reached: (Int, Int) = (0, 0),
}

// Whether these have all of the earlier ones, and no new room but the one at this landing and
// altitude, if there's a door there.
pub spec fn Findings.follow_from(
  self,
  before: Findings,
  wing: Wing,
  landing: Landing,
  altitude: Int,
) -> Bool {
  before.circuits.all(it => @circuits.has(it)) and every room: Place {
    @rooms.has(room)
      == (before.rooms.has(room)
        or (room.landing == landing
          and room.altitude == altitude
          and wing.towers.any(it => it.landing == landing)))
  }
}

pub fn Findings.new() -> Findings { Findings {} }

pub fn Findings.knows(self, circuit: Str) -> Bool { @circuits.any(it => it.name == circuit) }

pub fn Findings.note_place(edit self, wing: Wing, here: Place) {
  @reached = (min(@reached.0, here.altitude), max(@reached.1, here.altitude))
  if wing.tower_at(here.landing) is not none and not @rooms.has(here) { @rooms.push(here) }
}

// Returns false if she knew it already.
pub fn Findings.note_circuit(edit self, circuit: Circuit) -> Bool {
  if @knows(circuit.name) { return false }
  @circuits.push(circuit)
  true
}
