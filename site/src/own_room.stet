// The room that she has picked for herself. It's kept out of her visit, so it's never saved, and
// can't change a call or a count.
import ./journey
import ./seeking
import ./stairs { Place }
import ./walking
import ./wing { Tower }

pub var sought: Place? = none

pub fn seek(tower: Tower, altitude: Str) {
  standing = if walking.is_walking { none } else { some(journey.walk.place()) }
  @sought = seeking.choose(journey.wing, tower, altitude, standing)
}

pub fn forget() { @sought = none }
