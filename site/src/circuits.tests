import ./diary { read_route }
import ./plans { wings }
import ./stairs { leads }

fn left_by(start: Landing, route: [Flight]) -> Footprints {
  var footprints = Footprints(start)
  for flight in route { footprints.step_to(flight.to) }
  footprints
}

fn found(headings: Str) -> (Text, Int)? {
  circuit = try closed_by(wings[0], left_by(wings[0].gate, read_route(wings[0], headings)))
  (circuit.name, circuit.rise(:clockwise))
}

test "a circuit is the same one, whichever way round it's walked" {
  expect found("NWNES") == some(("Fig Court", 7))
  expect found("NNWSE") == some(("Fig Court", 7))
  expect found("NENWS") == some(("Well Court", -5))
}

test "going round two courtyards adds their rises" {
  expect found("NWNEESW") == some(("Fig and Well Courts", 2))
}

test "an open route, or one that only goes there and back, closes nothing" {
  expect found(each("", "NWNE", "NWE", "NWNSE")) is none
}

test "every courtyard is recognized, and can be lapped from every landing" {
  for wing in wings {
    for courtyard in wing.courtyards {
      footprints = left_by(courtyard.ring[0], courtyard.lap())
      circuit = closed_by(wing, footprints) else panic("{courtyard.name} wasn't recognized")
      expect circuit.name == "{courtyard.name} Court"
      for from in wing.landings() {
        for turn in Turn.all {
          trip = round_trip(wing, circuit, turn, from)
          expect leads(trip, from, from) and trip.all(flight => wing.flights().has(flight))
        }
      }
    }
  }
}
