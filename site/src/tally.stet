// What the altimeter shows. It counts each step as she takes it, and not just at the flight's end.
import ./stride { Stride }
import ./walk { Walk }

pub data Tally { climbed: Int, descended: Int, altitude: Int }

pub fn Tally.new(walk: Walk, under_way: Stride?) -> Tally {
  claim result.altitude == result.climbed - result.descended
  claim result.altitude == walk.altitude + (under_way?.rise() else 0)

  // A flight adds only to the count for its own direction, and no more steps than it has.
  spec whole = under_way?.flight.rise() else 0
  claim walk.climbed <= result.climbed <= walk.climbed + max(whole, 0)
  claim walk.descended <= result.descended <= walk.descended + max(-whole, 0)

  rise_so_far = under_way?.rise() else 0
  climbed = walk.climbed + max(rise_so_far, 0)
  descended = walk.descended + max(-rise_so_far, 0)
  Tally { climbed, descended, altitude: climbed - descended }
}
