// The drawing, with everything that's in it.
import ./building { Building }
import ./journey
import ./masonry
import ./visitor { Track, Visitor }

pub view Scene() {
  live frame = masonry.frame(journey.wing)

  <svg
    class="drawing"
    viewBox="{@frame.left} {@frame.top} {@frame.width} {@frame.height}"
    role="img"
    aria-label="A drawing of {journey.wing.name}"
  >
    <Building wing={journey.wing}/>
    <Track class="thread" route={journey.walk.thread}/>
    <Visitor/>
  </svg>
}
