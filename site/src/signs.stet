// The lettering on the drawing.
import ./journey
import ./towers
import ./treads { floor_of }
import ./wing { Courtyard, Tower }
import ./words { signed }

// It shows the courtyard's rise once she has been round it.
pub view CourtyardSign(courtyard: Courtyard) {
  middles = courtyard.ring.map(it => floor_of(it).middle())
  (x, y) = (middles.sum(it => it.x) / middles.size, middles.sum(it => it.y) / middles.size)
  is_known = journey.visit.knows(words.courts([courtyard.name]))

  <g class="medallion" transform="translate({x} {y})">
    <circle r="74"/>
    if is_known {
      <path class="turn" d="M58 -46A74 74 0 1 1 14 -73m-15 -16l18 16l-20 13"/>
    }
    <text class="name" y="-18">{courtyard.name}</text>
    <text class="rise" y="40">
      if is_known { {signed(courtyard.rise())} } else { "?" }
    </text>
  </g>
}

// The tower that she's invited to also shows the height that she's wanted at.
pub view TowerSign(tower: Tower) {
  tip = towers.tip(tower)
  wanted = journey.visit.destination
  is_wanted = wanted.landing == tower.landing
  label = if is_wanted { "{tower.name} {signed(wanted.altitude)}" } else { tower.name }
  reach = 11 * label.char_count() + 26

  <g class="signboard" class.wanted={is_wanted} transform="translate({tip.x} {tip.y - 52})">
    <rect x={-reach} y="-32" width={2 * reach} height="64" rx="32"/>
    <text y="14">{label}</text>
  </g>
}
