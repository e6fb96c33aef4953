// The stonework of a wing: its treads, the arches and piers that carry them, and its towers.
import math { pi }
import ./shapes { Shape, halfway, opening, polygon, sides, square, top, wall }
import ./stairs { Flight, Landing }
import ./towers
import ./treads { Point, Slab, floor_of, pace, riser, side, toward_viewer, treads_of }
import ./wing { Wing }

const pier_depth = 760
const side_margin = 200
const shadow_length = 19
const arch_segments = 28

pub data Frame { left: Int, top: Int, width: Int, height: Int }

data Piece { nearness: Int, shapes: List<Shape> }

// The shapes in the order to paint them. The building has no true back or front, but whatever is
// lower on the page has to look nearer.
pub fn draw(wing: Wing) -> List<Shape> {
  var pieces = wing.landings().map(it => Piece { nearness: 2 * nearness(it), shapes: pier(it) })
  for flight in wing.flights().filter(it => it == toward_viewer(it)) {
    pieces.push(Piece {
      nearness: nearness(flight.from) + nearness(flight.to),
      shapes: staircase(flight),
    })
  }

  for tower in wing.towers {
    pieces.push(Piece {
      nearness: 2 * nearness(tower.landing) - 1,
      shapes: towers.draw(tower, pier_depth),
    })
  }

  pieces.sorted_by(piece => piece.nearness).flat_map(piece => piece.shapes)
}

// The part of the drawing to show at first. The piers' feet may fade away below it.
pub fn frame(wing: Wing) -> Frame {
  points = wing.landings().map(it => floor_of(it).middle()) + wing.towers.map(it => towers.tip(it))
  around(points, above: 160, below: 440)
}

pub fn around(points: [Point], above: Int = 0, below: Int = 0) -> Frame {
  (xs, ys) = (points.map(it => it.x).sorted(), points.map(it => it.y).sorted())
  Frame {
    left: xs[0] - side_margin,
    top: ys[0] - above,
    width: xs[xs.size - 1] - xs[0] + 2 * side_margin,
    height: ys[ys.size - 1] - ys[0] + above + below,
  }
}

pub fn Frame.view_box(self) -> Text { "{@left} {@top} {@width} {@height}" }

fn nearness(landing: Landing) -> Int { landing.east + landing.south }

fn pier(landing: Landing) -> List<Shape> {
  floor = floor_of(landing)
  sides(floor, pier_depth, lit: :lit_pier, shaded: :shaded_pier) + [
    opening(:window, :south, halfway(floor.left, floor.near).down(190), 5, 56),
    opening(:window, :east, halfway(floor.near, floor.right).down(190), 5, 56),
    top(:floor, floor),
    top(:inlay, square(floor.middle(), 11)),
  ]
}

fn staircase(flight: Flight) -> List<Shape> {
  slabs = treads_of(flight)
  runs_east = flight.heading() == :east
  var stones =
    arch(slabs.flat_map(it => [if runs_east { it.left } else { it.right }, it.near]), runs_east)
  for i, slab in slabs {
    if flight.rise() < 0 and i < slabs.size - 1 {
      stones.push(
        if runs_east {
          wall(:shaded, slab.near, slab.right, riser)
        } else {
          wall(:lit, slab.left, slab.near, riser)
        }
      )
    }

    stones.push(top(:tread, slab))
    if flight.rise() > 0 and i < slabs.size - 1 { stones.push(shadow(slab, runs_east)) }
  }

  stones
}

// A flight that climbs toward the viewer has its risers turned away, so each is marked by the
// shadow at its foot.
fn shadow(slab: Slab, runs_east: Bool) -> Shape {
  (back, corner) = if runs_east { (slab.left, slab.right) } else { (slab.right, slab.left) }
  length = min(shadow_length, (slab.near.y - back.y) / 2)
  reach =
    [corner, slab.near].map(it => if runs_east { it.east(-length) } else { it.south(-length) })
  polygon(:shadow, reach + [slab.near, corner])
}

// The wall under a flight whose near side has this outline, and the underside of its arch.
fn arch(outline: [Point], runs_east: Bool) -> List<Shape> {
  curve = arch_curve(outline[0], outline[outline.size - 1])

  // The underside shows only as far as the curve is steeper than the line of sight.
  var seen = 1
  while 3 * (curve[seen - 1].y - curve[seen].y) > 2 * (curve[seen].x - curve[seen - 1].x).abs() {
    seen += 1
  }

  behind =
    curve[..seen].map(it => if runs_east { it.south(-side * pace) } else { it.east(-side * pace) })
  [
    polygon(if runs_east { :shaded } else { :lit }, curve[..seen] + behind.reversed()),
    polygon(if runs_east { :lit } else { :shaded }, outline + curve.reversed()),
  ]
}

// Half of an ellipse, which leans with the flight so that it stays under every tread.
fn arch_curve(start: Point, end: Point) -> List<Point> {
  height = min((end.x - start.x).abs() * 2 / 3, 170)
  List.filled_by(arch_segments + 1, i => {
    angle = pi * F64(i) / F64(arch_segments)
    share = (1.0 - angle.cos()) / 2.0
    Point {
      x: start.x + scaled(end.x - start.x, share),
      y: start.y + scaled(end.y - start.y, share) + 110 + scaled(height, 1.0 - angle.sin()),
    }
  })
}

fn scaled(length: Int, share: F64) -> Int { shapes.rounded(F64(length) * share) }
