// The people who live in the towers. They all have one body, and differ in their heads and coats.
import ./climate { Folk }
import ./journey
import ./stairs { Landing, Place }
import ./towers
import ./wing { Tower }

// A wing's towers have these in order. None is the visitor's red.
table Coat | color: Literal {
  blue     | "#3b76c9"
  yellow   | "#f5c542"
  green    | "#3f9a62"
  purple   | "#9a5bc9"
}

fn coat_at(door: Landing) -> Coat { Coat.all[journey.wing.tower_number(door)] }

// Each outline is of the right half, and is mirrored for the left.
table ears(folk: Folk) -> Str {
  :cat     => "M6 -22L25 -39L26 -8z"
  :hare    => "M4 -20Q2 -66 18 -66Q30 -52 17 -16z"
  :fox     => "M4 -22L27 -48L26 -4L37 8L18 18z"
  :heron   => "M0 -22Q4 -44 20 -44Q10 -34 10 -20z"
  :bear    => "M10 -21a11 11 0 1 1 14 12z"
  :deer    => "M18 -14Q40 -26 44 -14Q36 -2 22 -4zM7 -22L11 -40L3 -52L7 -54L14 -45L22 -61L26 -58L17 -39L29 -43L30 -38L15 -32L13 -20z"
  :owl     => "M4 -23L30 -35L25 -6z"
  :moth    => "M4 -22Q8 -50 28 -48Q22 -32 4 -22zM10 30Q60 -6 56 36Q50 52 38 52Q54 76 18 70z"
  :axolotl => "M18 -16L36 -34L40 -26L26 -9L48 -13L48 -4L27 1L44 13L39 19L22 10z"
  :ram     => "M8 -22Q36 -44 45 -12Q46 14 24 12Q36 2 32 -9Q28 -16 20 -12z"
  :mouse   => "M9 -21a18 18 0 1 1 16 16z"
  :frog    => "M3 -20a12 12 0 1 1 20 8z"
}

table snout(folk: Folk) -> Str {
  :heron            => "M-6 3h12l-6 34z"
  :owl              => "M-5 4h10l-5 12z"
  :frog or :axolotl => "M-14 7q14 14 28 0q-14 7 -28 0z"
  else              => "M-5 6h10l-5 7z"
}

pub view Resident(tower: Tower, folk: Folk) {
  at = towers.doorstep(tower)

  <g class="resident" transform="translate({at.x} {at.y + 8})">
    <Figure folk={folk} coat={coat_at(tower.landing)} key={folk.name}/>
  </g>
}

pub view Portrait(room: Place) {
  weather = climate.weather_at(room.altitude)

  <svg class="portrait weather-{weather.name}" viewBox="-64 -178 128 128" aria-hidden="true">
    <Figure folk={weather.folk} coat={coat_at(room.landing)}/>
  </svg>
}

view Figure(folk: Folk, coat: Coat) {
  eye_level = if folk == :frog { -21 } else { -3 }

  <g class="figure {folk.name}">
    <path class="robe" fill={coat.color} d="M-14 -88h28q18 40 18 84q-32 14 -64 0q0 -44 18 -84z"/>
    <g transform="translate(0 -106)">
      <path class="ears" d={ears(folk)}/>
      <path class="ears" d={ears(folk)} transform="scale(-1 1)"/>
      <ellipse class="head" rx="27" ry="24"/>
      for x in [-12, 12] {
        if folk is :owl | :frog { <circle class="white" cx={x} cy={eye_level} r="9"/> }
        <circle class="eye" cx={x} cy={eye_level} r="3.5"/>
      }
      <path class="snout" d={snout(folk)}/>
    </g>
  </g>
}
