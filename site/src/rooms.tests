import random
import ./circuits { Circuit, Turn }
import ./invitations
import ./plans { wings }
import ./seeking

// Reads the hint as a player would, and adds up the rises of the lap buttons that it names.
fn rise_of_laps_in(hint: Str, wing: Wing) -> Int {
  parts = hint.words().list()
  var rise = 0
  for at, word in parts {
    if word != "round" { continue }
    laps = parts[at - 3].to_int() else panic("a hint counts its laps")
    turn = Turn.from_name(parts[at - 1]) else panic("a hint says which way to turn")
    courtyard = wing.courtyards.first_where(it => it.name == parts[at + 1])
      else panic("a hint names a courtyard")
    expect laps > 0
    rise += laps * Circuit { name: courtyard.name, lap: courtyard.lap() }.rise(turn)
  }

  rise
}

test "from any place that she can get to, the hint's own words lead to her host" (seed: u16) {
  var rng = random.new(seed)
  for wing in wings {
    flights = wing.flights()
    var here = wing.entrance()
    for _ in 0..rng.below(60) {
      exits = flights.filter(it => it.from == here.landing)
      exit = exits[rng.below(exits.size)]
      here = Place { landing: exit.to, altitude: here.altitude + exit.rise() }
    }

    room = invitations.nth(wing, rng.below(1000)).room
    hint = directions(wing, here, room)
    at_door = here.altitude + total_rise(wing.route(here.landing, room.landing))
    expect at_door + rise_of_laps_in(hint, wing) == room.altitude
    expect hint.contains(
      if at_door == room.altitude {
        "No more laps."
      } else {
        "leaves you at {signed(at_door)}, so you need {signed(room.altitude - at_door)}."
      }
    )
  }
}

test "from any place, the directions' own words lead to a room of her own" (seed: u16) {
  var rng = random.new(seed)
  for wing in wings {
    here = invitations.nth(wing, rng.below(1000)).room
    tower = wing.towers[rng.below(wing.towers.size)]

    // seeking.tests sees that only the right rooms are refused.
    room = seeking.choose(wing, tower, "{rng.below(401) - 200}", here) catch _ { continue }

    // She walks the laps, and then asks again.
    rise = rise_of_laps_in(directions_to_her_own(wing, here, room), wing)
    var place = Place { ..here, altitude: here.altitude + rise }
    words = directions_to_her_own(wing, place, room)
    expect words.starts_with("No more laps.")
    for word in words.replace(",", "").replace(".", "").words() {
      heading = stairs.Heading.from_name(word) else continue
      flight = wing.exit(place.landing, heading) else panic("the directions name a flight")
      place = Place { landing: flight.to, altitude: place.altitude + flight.rise() }
    }

    expect place == room
  }
}

test how_far {
  0  => "level with you"
  1  => "1 step above you"
  -2 => "2 steps below you"
}
