// Where things go on the map, in its own units, and which altitudes it has to hold.
import ./climate { layer, layer_height }
import ./journey
import ./own_room
import ./stairs { Landing }

pub const heading_height = 18

// The weather is named to the left of this, and the towers stand to its right.
pub const towers_left = 112

// No height is written wider than this, and the outer towers have room for one on their outer side.
pub const widest_height = 26
pub const mark_margin = 9
const tower_reach = mark_margin + widest_height + 2

// A figure in the map's 10-unit type is usually about 5.75 units wide. This is in hundredths.
const figure_hundredths = 575

// Beside the drawing, the notebook is about this many pixels wide inside its padding. So there a
// unit is about a pixel, and the type has the size that chart.css gives it.
const usual_width = 330

// Towers that are this far apart leave room for the widest height beside a blue ring, short of the
// next tower's own mark. Any further, and the whole map would have to be drawn smaller.
const crowded_gap = 54

// More than three towers need a wider map. Even then two neighbors' heights share the gap between
// them, so the floors are drawn far enough apart for one to be read above the other.
live gaps = journey.wing.towers.size - 1
live is_crowded = @gaps > 2

pub live width = if @is_crowded {
  towers_left + 2 * tower_reach + crowded_gap * @gaps
} else {
  usual_width
}

pub live step_height = if @is_crowded { 9 } else { 7 }

pub fn level(altitude: Int) -> Int { -altitude * @step_height }

pub fn column(door: Landing) -> Int {
  (first, last) = (towers_left + tower_reach, @width - tower_reach)
  first + (last - first) * journey.wing.tower_number(door) / @gaps
}

// The top edge of this layer of weather.
pub fn ceiling(number: Int) -> Int {
  level(number * layer_height) - layer_height * @step_height / 2
}

// A height of three digits or more is fitted to a width of our own, so it's whole in any typeface.
pub fn fitted_width(height: Str) -> Int? {
  characters = height.char_count()
  if characters > 3 { min(characters * figure_hundredths / 100, widest_height) } else { none }
}

// A way that she's shown can go beyond what she has reached, and her line has to stay on the map.
live walked = journey.walk.range()

// The lowest and the highest of where she has been, her host's room and any room of her own.
live extent = {
  var (low, high) = journey.visit.findings.reached
  var altitudes: List<Int> = [@walked.0, @walked.1, journey.errand.room.altitude]
  if own_room.sought is some(room) { altitudes.push(room.altitude) }
  for altitude in altitudes {
    low = min(low, altitude)
    high = max(high, altitude)
  }

  (low, high)
}

// There's a spare layer at each end.
pub live lowest_layer = layer(@extent.0) - 1
pub live highest_layer = layer(@extent.1) + 1
pub live top = ceiling(@highest_layer)
pub live bottom = ceiling(@lowest_layer - 1)
