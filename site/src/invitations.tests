import ./plans { wings }
import ./walk { Walk }

test "the tours lead to the heights that they were designed for" {
  heights = wings.map(wing => List.filled_by(wing.tour.size, n => nth(wing, n).room.altitude))
  expect heights == [
    [14, 3, -18, -16, 29],
    [-12, 21, 8, -24, 31],
    [24, -16, -13, -30, -8],
    [17, -13, 5, -24, 40],
  ]
}

// If these changed, so would the calls and the stars in every long saved walk.
test "the invitations after the tour are made up the same way each time" {
  heights = wings.map(wing => [5, 6, 7, 100].map(n => nth(wing, n).room.altitude))
  expect heights == [[-3, -1, 23, 0], [-16, -16, 35, 21], [29, 62, -5, -36], [-39, 23, 11, -18]]
}

test "steering along an invitation's way ends in its room, and the next is somewhere else" {
  for wing in wings {
    for number in 0..30 {
      invitation = nth(wing, number)
      var walk = Walk(wing.gate)
      for flight in invitation.way {
        expect walk.cross(
          wing.exit(walk.landing, flight.heading()) else panic("there's no such flight")
        )
      }

      expect walk.place() == invitation.room
      expect nth(wing, number + 1).room != invitation.room
    }
  }
}
