// What the page says about a room, and about finding it.
import ./climate
import ./solving
import ./stairs { Place, total_rise }
import ./wing { Wing }
import ./words { signed }

pub data Room { tower: Text, resident: Text, remark: Text }

pub fn room_at(wing: Wing, place: Place) -> Room {
  tower = wing.tower_number(place.landing)
  Room {
    tower: wing.towers[tower].name,
    resident: climate.resident(tower, place.altitude),
    remark: climate.remark(tower, place.altitude),
  }
}

// Such as "Attic +100".
pub fn room_name(wing: Wing, place: Place) -> Text {
  "{wing.towers[wing.tower_number(place.landing)].name} {signed(place.altitude)}"
}

pub fn how_far(rise: Int) -> Text {
  if rise == 0 { return "level with you" }
  "{rise.abs().with_noun("step", "steps")} {if rise > 0 { "above" } else { "below" }} you"
}

pub fn directions(wing: Wing, from: Place, room: Place) -> Text {
  laps_needed(wing, from, room) else "No more laps. “Go to the door” will take you there."
}

// No button goes to the door of a room of her own, so this names the flights.
pub fn directions_to_her_own(wing: Wing, from: Place, room: Place) -> Text {
  if from == room { return "No more laps. You're on your way there." }
  headings = wing.route(from.landing, room.landing).map(it => it.heading().name)
  laps_needed(wing, from, room) else "No more laps. Walk {headings.join(", then ")}."
}

// This is none if going straight to the door would do.
fn laps_needed(wing: Wing, from: Place, room: Place) -> Text? {
  at_door = from.altitude + total_rise(wing.route(from.landing, room.landing))
  gap = room.altitude - at_door
  if gap == 0 { return none }

  var laps = List<Text>()
  for i, count in solving.laps_to_rise(wing, gap) {
    if count == 0 { continue }
    turn = if count > 0 { "clockwise" } else { "counterclockwise" }
    laps.push("{count.abs().with_noun("lap", "laps")} {turn} round {wing.courtyards[i].name} Court")
  }

  "Going straight to the door leaves you at {signed(at_door)}, so you need {signed(gap)}. That's {words.listed(laps)}."
}
