import ./building { Building }
import ./masonry
import ./plans { wings }

view Page() {
  frame = masonry.frame(wings[0])

  <main>
    <svg
      class="drawing"
      viewBox="{frame.left} {frame.top} {frame.width} {frame.height}"
      role="img"
      aria-label={wings[0].name}
    >
      <Building wing={wings[0]}/>
    </svg>
  </main>
}
