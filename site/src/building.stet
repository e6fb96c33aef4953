// The stonework, painted.
import ./masonry
import ./shapes { Shape }
import ./wing { Wing }

pub view Building(wing: Wing) {
  live stones = masonry.draw(wing)

  <g class="building">
    // The piers have no feet, and fade into the air below.
    <linearGradient id="lit-pier" x2="0" y2="1">
      <stop offset="0.5"/>
      <stop offset="0.92" stop-opacity="0"/>
    </linearGradient>
    <linearGradient id="shaded-pier" x2="0" y2="1">
      <stop offset="0.5"/>
      <stop offset="0.92" stop-opacity="0"/>
    </linearGradient>
    <Stones shapes={@stones}/>
  </g>
}

pub view Stones(shapes: List<Shape>) {
  for i, shape in shapes key i {
    <path class={shape.paint.name} d={shape.path}/>
  }
}
