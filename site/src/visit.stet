// All that the visitor has done and found in one wing.
import ./circuits { Circuit }
import ./stairs { Flight }
import ./walk { Walk }
import ./wing { Wing }

pub type Visit { pub readonly walk: Walk, pub readonly circuits: List<Circuit> = [] }

pub type Discovery = circuit(Circuit)

pub fn Visit.new(wing: Wing) -> Visit { Visit { walk: Walk(wing.gate) } }

// Walks one flight, and returns what she finds at the end of it.
pub fn Visit.cross(edit self, wing: Wing, flight: Flight) -> List<Discovery> {
  var found = List<Discovery>()
  if not @walk.cross(flight) { panic("a flight has to start where she stands") }
  if circuits.closed_by(wing, @walk.history) is some(circuit) and not @knows(circuit.name) {
    @circuits.push(circuit)
    found.push(:circuit(circuit))
  }

  found
}

pub fn Visit.knows(self, circuit: Str) -> Bool { @circuits.any(it => it.name == circuit) }
