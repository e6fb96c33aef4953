// What's kept in the browser. It's only the turns that she took, and everything else is found again
// by walking them, so no saved text can put her at a height that she hasn't climbed to.
import json { Json }
import ./stairs { Flight, Heading, Landing }
import ./tries { Try }
import ./visit { Visit }
import ./wing { Wing }

// A Try, with its route spelled out.
pub data SavedTry { number: Size, after: Size, trail: Text }
pub SavedTry is Json

// `ended` has the tries that she has finished or given up, oldest first.
pub data Tries { ended: List<SavedTry> = [], unfinished: SavedTry? = none }
pub Tries is Json

// `trails` has a letter for each flight of her own walk. It and `tries` go by each wing's name.
pub data Diary { wing: Text = "", trails: Map<Text, Text> = Map(), tries: Map<Text, Tries> = Map() }
pub Diary is Json

table letter(heading: Heading) -> Str {
  :north => "N"
  :east  => "E"
  :south => "S"
  :west  => "W"
}

pub fn spell(route: [Flight]) -> Text { route.map(flight => letter(flight.heading())).join("") }

pub fn tries_of(visit: Visit) -> Tries {
  Tries {
    ended: visit.ended_tries.map(spell_try),
    unfinished: visit.unfinished_try().map(spell_try),
  }
}

fn spell_try(it: Try) -> SavedTry {
  SavedTry { number: it.number, after: it.after, trail: spell(it.route) }
}

pub fn read_route(wing: Wing, trail: Str) -> List<Flight> {
  read_route_from(wing, wing.gate, trail)
}

// The route that these letters spell, as far as it can be walked.
pub fn read_route_from(wing: Wing, start: Landing, trail: Str) -> List<Flight> {
  claim wing.allows(result, start, result.last()?.to else start)
  claim result.size <= trail.size
  claim every i, flight in result { letter(flight.heading())[0] == trail[i] }

  // None of her walk is dropped, unless a letter names a flight that isn't there.
  claim if result.size < trail.size {
    not any flight: Flight {
      wing.has(flight)
        and flight.from == (result.last()?.to else start)
        and letter(flight.heading())[0] == trail[result.size]
    }
  }

  flights = wing.flights()
  var route = List<Flight>()
  for byte in trail.bytes {
    here = route.last()?.to else start
    route.push(
      flights.first_where(it => it.from == here and letter(it.heading())[0] == byte) else break
    )
  }

  route
}

// Each try is walked at its place in her own walk, so that the notebook keeps its order.
pub fn Diary.visit_to(self, wing: Wing) -> Visit {
  // Whatever is saved of her tries, her own walk is just what its trail says.
  claim result.own.walk.history == read_route(wing, @trails.get(wing.name) else "")

  route = read_route(wing, @trails.get(wing.name) else "")
  tries = @tries.get(wing.name) else Tries {}
  var visit = Visit(wing)
  for saved in tries.ended {
    walk_on(edit visit, route[..min(saved.after, route.size)])
    try_again(edit visit, saved)
    visit.leave_try()
  }

  walk_on(edit visit, route)
  if tries.unfinished is some(saved) { try_again(edit visit, saved) }
  if visit.unfinished_try() is none { visit.leave_try() }
  visit
}

// Walks whatever she hasn't yet of this route from the gate.
fn walk_on(edit visit: Visit, route: [Flight]) {
  require visit.current_try is none
  claim visit.own.walk.history
    == old visit.own.walk.history + route[min(old visit.own.walk.history.size, route.size)..]

  for i in visit.own.walk.history.size..route.size { _ = visit.cross(route[i]) }
}

// As with a trail, a damaged try is followed only as far as it makes sense.
fn try_again(edit visit: Visit, saved: SavedTry) {
  claim identical(visit.own.walk, old visit.own.walk)

  if saved.number >= visit.calls.size { return }
  visit.begin_try(saved.number)
  for flight in read_route_from(visit.wing, visit.present().walk.landing, saved.trail) {
    if visit.unfinished_try() is none { break }
    _ = visit.cross(flight)
  }
}
