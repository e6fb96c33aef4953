// What's kept in the browser. It's only the turns that she took, and everything else is found again
// by walking them, so no saved text can put her at a height that she hasn't climbed to.
import json { Json }
import ./stairs { Flight, Heading }
import ./visit { Visit }
import ./wing { Wing }

// `trails` has a letter for each flight that she has taken, under each wing's name.
pub data Diary { wing: Text = "", trails: Map<Text, Text> = Map() }
pub Diary is Json

table letter(heading: Heading) -> Str {
  :north => "N"
  :east  => "E"
  :south => "S"
  :west  => "W"
}

pub fn spell(route: [Flight]) -> Text { route.map(flight => letter(flight.heading())).join("") }

// The route from the gate that these letters spell, as far as it can be walked.
pub fn read_route(wing: Wing, trail: Str) -> List<Flight> {
  claim wing.allows(result, wing.gate, result.last()?.to else wing.gate)
  claim result.size <= trail.size
  claim every i, flight in result { letter(flight.heading())[0] == trail[i] }

  // None of her walk is dropped, unless a letter names a flight that isn't there.
  claim if result.size < trail.size {
    not any flight: Flight {
      wing.has(flight)
        and flight.from == (result.last()?.to else wing.gate)
        and letter(flight.heading())[0] == trail[result.size]
    }
  }

  flights = wing.flights()
  var route = List<Flight>()
  for byte in trail.bytes {
    here = route.last()?.to else wing.gate
    route.push(
      flights.first_where(it => it.from == here and letter(it.heading())[0] == byte) else break
    )
  }

  route
}

pub fn Diary.visit_to(self, wing: Wing) -> Visit {
  var visit = Visit(wing)
  for flight in read_route(wing, @trails.get(wing.name) else "") { _ = visit.cross(flight) }
  visit
}
