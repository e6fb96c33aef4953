// The lettering on the drawing. It doesn't shrink as far as the drawing does.
import ./journey
import ./rooms { room_name }
import ./towers
import ./treads { floor_of }
import ./viewing { Sight }
import ./wing { Courtyard, Tower }
import ./words { signed }

// The smallest lettering, in pixels.
const name_pixels = 9.0
const height_pixels = 11.0

// The tightest courtyard has room for a sign that's this many times as wide and as tall as usual.
const widest_medallion = 2.3
const tallest_medallion = 1.85

// A size of type, in the drawing's units.
fn at_least(pixels: F64, usual: F64, sight: Sight) -> F64 {
  max(usual, pixels * sight.pixel).ceil()
}

// It shows the courtyard's rise once she has been round it.
pub view CourtyardSign(courtyard: Courtyard, sight: Sight) {
  middles = courtyard.ring.map(it => floor_of(it).middle())
  (x, y) = (middles.sum(it => it.x) / middles.size, middles.sum(it => it.y) / middles.size)
  is_known = journey.visit.findings.knows(words.courts([courtyard.name]))
  name_size = at_least(name_pixels, 34.0, sight)
  growth = name_size / 34.0
  (across, down) = (min(growth, widest_medallion), min(growth, tallest_medallion))
  rise_size = at_least(height_pixels, 60.0 * down, sight)

  // Capitals are two thirds of their size, and the two lines are centered with 18 units between.
  baseline = (name_size + rise_size) / 3.0 + 9.0

  <g class="medallion" transform="translate({x} {y})">
    <g transform="scale({across} {down})">
      <circle r="74"/>
      if is_known {
        <path class="turn" d="M58 -46A74 74 0 1 1 14 -73m-15 -16l18 16l-20 13"/>
      }
    </g>
    <text class="name" y={baseline - rise_size * 2.0 / 3.0 - 18.0} font-size={name_size}>
      {courtyard.name}
    </text>
    <text class="rise" y={baseline} font-size={rise_size}>
      if is_known { {signed(courtyard.rise())} } else { "?" }
    </text>
  </g>
}

// The tower that she's invited to also shows the height that she's wanted at.
pub view TowerSign(tower: Tower, sight: Sight) {
  tip = towers.tip(tower)
  wanted = journey.errand.room
  is_wanted = wanted.landing == tower.landing
  label = if is_wanted { room_name(journey.wing, wanted) } else { tower.name }
  reach = 11 * label.char_count() + 26
  growth = at_least(if is_wanted { height_pixels } else { name_pixels }, 40.0, sight) / 40.0

  // It stands above the tower's tip, unless it would then be cut off.
  frame = sight.frame
  x = viewing.inside(F64(tip.x), frame.left, frame.width, F64(reach + 8) * growth)
  y = viewing.inside(F64(tip.y - 20) - 32.0 * growth, frame.top, frame.height, 36.0 * growth)

  <g class="signboard" class.wanted={is_wanted} transform="translate({x} {y}) scale({growth})">
    <rect x={-reach} y="-32" width={2 * reach} height="64" rx="32"/>
    <text y="14" font-size="40">{label}</text>
  </g>
}
