import ./plans { wings }

test "loops of +7 and -5 combine to make any height" {
  expect [0, 2, -7, 1, -4].map(it => laps_to_rise(wings[0], it))
    == [[0, 0], [1, 1], [-1, 0], [-2, -3], [-2, -2]]
}

test "the laps add up to what was asked for" (wanted: i8) {
  laps = laps_to_rise(wings[0], wanted)
  expect 7 * laps[0] - 5 * laps[1] == wanted
}

test "the shortest way to gain two steps is round the outside, and not round each courtyard" {
  gate = Place { landing: wings[0].gate, altitude: 0 }
  expect fewest_flights(wings[0], gate, gate) == 0
  expect fewest_flights(wings[0], gate, Place { ..gate, altitude: 2 }) == 1 + 6 + 1
}
