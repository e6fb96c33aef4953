// Only in a tall window does the map's box scroll. There it keeps her line in sight, and notices
// when the invited room isn't.
import page
import ./chart_layout { heading_height }
import ./journey
import ./screen
import ./shapes
import ./walking

pub type Edge = top | bottom

// The edge of the map's box that the invited room is beyond.
pub var hiding_edge: Edge? = none

// While she stands still, the map can be scrolled away from her.
task follow_visitor {
  run while screen.is_tall
  restart on journey.altitude, walking.is_walking, journey.wing.name, chart_layout.top

  await next_draw()
  await page.watch_rect("#chart", _ => center_her_line())
}

// This scrolls only the map's own box, and so does nothing where the map is laid out in full.
fn center_her_line() {
  box = page.rect("#chart") else return
  heights = page.rect("#chart .heights") else return
  line = page.rect("#chart .you") else return
  Window.scroll("chart", 0, shapes.rounded(line.y - heights.y - box.height / 2.0) + heading_height)
}

task watch_invited_room {
  restart on screen.is_tall, journey.errand.room

  @hiding_edge = none
  if not screen.is_tall { return }
  await next_draw()
  await race(
    () => await page.watch_rect("#chart .invited circle", _ => @hiding_edge = edge_hiding_room()),
    () => await page.watch_rect("#chart", _ => @hiding_edge = edge_hiding_room()),
  )
}

// The towers' names cover the top of the box.
fn edge_hiding_room() -> Edge? {
  (box, names) = (try page.rect("#chart"), try page.rect("#chart .heading"))
  ring = try page.rect("#chart .invited circle")
  middle = ring.y + ring.height / 2.0
  if middle < names.y + names.height { return :top }
  if middle > box.y + box.height { return :bottom }
  none
}
