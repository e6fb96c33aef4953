// Which rooms the map marks, and how.
import ./calls { Call }
import ./stairs { Place }

// Why a room is on the map. It has one mark, for the last of these that applies.
pub type Reason = found(Place) | sought | invited

pub type Shape = nothing | dot | star

pub data Mark {
  key reason: Reason,
  place: Place,
  is_sought: Bool,
  // Whether she knows who lives there, by having come to the door or by being invited.
  is_known: Bool,
  is_met: Bool,
  has_star: Bool,
}

// They're in the order that they're painted, so that the two rings lie on top.
pub fn marks_for(found: [Place], calls: [Call], sought: Place?, invited: Place) -> List<Mark> {
  var rooms = found.filter(it => it != sought and it != invited).map(it => (Reason.found(it), it))
  if sought is some(place) and place != invited { rooms.push((:sought, place)) }
  rooms.push((:invited, invited))

  met = Set.of(calls.map(it => it.room))
  starred = Set.of(calls.filter(it => it.has_star()).map(it => it.room))
  rooms.map(((reason, place)) => Mark {
    reason,
    place,
    is_sought: place == sought,
    is_known: reason != :sought or found.has(place),
    is_met: met.has(place),
    has_star: starred.has(place),
  })
}

// The style sheet makes the invited room's dot a red ring, which takes the place of any star.
pub fn Mark.shape(self) -> Shape {
  if @has_star and @reason != :invited { return :star }
  if @is_known { :dot } else { :nothing }
}
