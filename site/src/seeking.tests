import ./plans { wings }

fn belfry(typed: Str) -> Int { choose(wings[0], wings[0].towers[1], typed, none).altitude }

test "an altitude is a whole number from −200 to +200, with or without a sign" {
  expect ["40", "+40", "-40", "−40", " 40 ", "0", "-0", "200", "-200"].map(it => belfry(it))
    == [40, 40, -40, -40, 40, 0, 0, 200, -200]
  for typed in ["", "  "] { expect belfry(typed) fails Refusal.blank }
  for typed in ["2.5", "1e2", "0x10", "4 0", "+-4", "-", "forty", "9".repeat(30)] {
    expect belfry(typed) fails Refusal.not_whole
  }

  for typed in ["201", "-201", "-9223372036854775808"] {
    expect belfry(typed) fails Refusal.too_far
  }
}

test "the room where she stands is refused, but not another behind its door or at its height" {
  (wing, tea_house) = (wings[0], wings[0].towers[0])
  here = Place { landing: tea_house.landing, altitude: 7 }
  expect choose(wing, tea_house, "7", here) fails Refusal.already_there
  expect choose(wing, tea_house, "8", here) == Place { ..here, altitude: 8 }
  expect choose(wing, wing.towers[1], "7", here).altitude == 7
}

// Every place that she can walk to without going more than 300 steps up or down.
fn walkable(wing: Wing) -> Set<Place> {
  flights = wing.flights()
  var seen = Set.of([wing.entrance()]), waiting: List<Place> = [wing.entrance()]
  while waiting.pop() is some(place) {
    for flight in flights.filter(it => it.from == place.landing) {
      next = Place { landing: flight.to, altitude: place.altitude + flight.rise() }
      if next.altitude.abs() > 300 or seen.has(next) { continue }
      seen.add(next)
      waiting.push(next)
    }
  }

  seen
}

test "in every tower and at every altitude, a room is taken just if she can walk to it" {
  set_time_limit(120s)
  (wing, out_of_reach) = each((wings[0], 0), (wings[1], 601), (wings[2], 0), (wings[3], 0))
  places = walkable(wing)
  var refused = 0
  for tower in wing.towers {
    for altitude in -200..=200 {
      room = Place { landing: tower.landing, altitude }
      if places.has(room) {
        expect choose(wing, tower, "{altitude}", none) == room
        continue
      }

      refused += 1
      expect choose(wing, tower, "{altitude}", none) fails Refusal.out_of_reach(_)
      expect nearest_heights(wing, room)
        == [altitude - 1, altitude + 1].filter(it => it.abs() <= 200)
    }
  }

  expect refused == out_of_reach
}
