// The visitor, and the thread that she leaves behind her.
import ./stairs { Flight }
import ./stride
import ./treads { toward_viewer }
import ./walking

pub view Visitor() {
  (x, y) = walking.feet

  <g
    class="visitor"
    class.walking={walking.is_walking}
    transform="translate({x.to_fixed(0)} {y.to_fixed(0)})"
  >
    <g transform="scale({if walking.faces_left { -1 } else { 1 }} 1)"><Figure/></g>
  </g>
}

pub view Figure() {
  <ellipse class="shadow" rx="38" ry="20"/>
  <path class="leg" d="M-9 -40V0h8"/>
  <path class="leg other" d="M9 -40V2h8"/>
  <g class="body">
    <path class="scarf" d="M-4 -108q-26 2 -48 22l12 12q16 -22 38 -24z"/>
    <path class="coat" d="M-13 -108h26l22 74q-35 16 -70 0z"/>
    <circle class="hair" cx="-3" cy="-127" r="22"/>
    <circle class="hair" cx="-24" cy="-116" r="10"/>
    <circle class="face" cx="5" cy="-124" r="17"/>
    <circle class="hair" cx="12" cy="-124" r="2.6"/>
    <rect class="scarf" x="-15" y="-110" width="31" height="11" rx="5"/>
    <path class="coat" d="M-36 -134q4 -8 15 -10q2 -22 21 -22t21 21q12 1 16 8q-36 8 -73 3z"/>
  </g>
}

// A line along a route. A flight that the route takes many times is drawn once.
pub view Track(route: List<Flight>, ...path) {<path d={tracks(route)} .../>}

fn tracks(route: [Flight]) -> Text {
  var path = ""
  for flight in Set.of(route.map(it => toward_viewer(it))) { path.add(stride.track(flight)) }
  path
}
