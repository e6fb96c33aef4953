// The notebook's page of circuits.
import icons { Icon }
import ./circuits { Circuit, Turn }
import ./journey
import ./masonry
import ./steering { steer }
import ./trying
import ./visitor { Track }
import ./words { signed }

pub view CircuitList() {
  if journey.visit.findings.circuits.is_empty() {
    <p class="aside">
      "No circuits yet. Walk all the way round a courtyard, and watch your altitude when you get back."
    </p>
    return
  }
  <ul>
    for circuit in journey.visit.findings.circuits {
      <li class="circuit">
        <Sketch circuit={circuit}/>
        <div><strong>{circuit.name}</strong><small>{verdict(circuit.rise(:clockwise))}</small></div>
        if circuit.rise(:clockwise) != 0 {
          for turn in Turn.all { <LapButton circuit={circuit} turn={turn}/> }
        }
      </li>
    }
  </ul>
  <p class="aside">"Each button walks one lap, and brings you back to the same landing."</p>
}

fn verdict(rise: Int) -> Str {
  if rise > 0 {
    "Climbs clockwise"
  } else if rise < 0 {
    "Drops clockwise"
  } else {
    "Built the right way up"
  }
}

view LapButton(circuit: Circuit, turn: Turn) {
  rise = signed(circuit.rise(turn))

  <button
    class="small"
    aria-label="{rise}: {turn.name} round {circuit.name}"
    disabled={trying.is_shown}
    on.click={_ = steer(:lap(circuit, turn))}
  >
    <Icon name={if turn == :clockwise { icons.rotate_cw } else { icons.rotate_ccw }}/>{rise}
  </button>
}

view Sketch(circuit: Circuit) {
  frame = masonry.frame(journey.wing)

  <svg class="sketch" viewBox={frame.view_box()} aria-hidden="true">
    <Track class="others" route={journey.wing.flights()}/>
    <Track class="lap" route={circuit.lap}/>
  </svg>
}
