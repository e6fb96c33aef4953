// The stonework of a wing: its treads, the arches and piers that carry them, and its towers.
import math { pi }
import ./shapes { Shape, halfway, opening, polygon, sides, square, top, wall }
import ./stairs { Flight, Landing }
import ./towers
import ./treads { Point, Slab, floor_of, pace, riser, side, toward_viewer, treads_of }
import ./wing { Wing }

const pier_depth = 760
const side_margin = 200
const shadow_length = 19
const arch_segments = 28

pub data Frame { left: Int, top: Int, width: Int, height: Int }

data Piece { nearness: Int, shapes: List<Shape> }

// The shapes in the order to paint them. The building has no true back or front, but whatever is
// lower on the page has to look nearer.
pub fn draw(wing: Wing) -> List<Shape> {
  // No landing or flight is left out. What's painted over what is only tested.
  claim every flight: Flight {
    if wing.has(flight) {
      every stone in pier(flight.from) { result.has(stone) }
    }
  }

  claim every flight: Flight {
    if wing.has(flight) and flight.heading() is :east | :south {
      every stone in staircase(flight) { result.has(stone) }
    }
  }

  var pieces = wing.landings().map(it => Piece { nearness: 2 * nearness(it), shapes: pier(it) })
  spec piers = pieces
  flights = wing.flights().filter(it => it == toward_viewer(it))
  for at, flight in flights {
    invariant every done in flights[..at] {
      any piece in pieces { piece.shapes == staircase(done) }
    }

    pieces.push(Piece {
      nearness: nearness(flight.from) + nearness(flight.to),
      shapes: staircase(flight),
    })
  }

  for tower in wing.towers {
    pieces.push(Piece {
      nearness: 2 * nearness(tower.landing) - 1,
      shapes: towers.draw(tower, pier_depth),
    })
  }

  prove pieces[..piers.size] == piers

  prove every flight in flights {
    any piece in pieces { piece.shapes == staircase(flight) }
  }

  far_to_near(pieces)
}

fn far_to_near(pieces: [Piece]) -> List<Shape> {
  claim every piece in pieces {
    every shape in piece.shapes { result.has(shape) }
  }

  pieces.sorted_by(piece => piece.nearness).flat_map(piece => piece.shapes)
}

// The part of the drawing to show at first. The piers' feet may fade away below it.
pub fn frame(wing: Wing) -> Frame {
  points = wing.landings().map(it => floor_of(it).middle()) + wing.towers.map(it => towers.tip(it))
  around(points, above: 160, below: 440)
}

pub fn around(points: [Point], above: Int = 0, below: Int = 0) -> Frame {
  (xs, ys) = (points.map(it => it.x).sorted(), points.map(it => it.y).sorted())
  Frame {
    left: xs[0] - side_margin,
    top: ys[0] - above,
    width: xs[xs.size - 1] - xs[0] + 2 * side_margin,
    height: ys[ys.size - 1] - ys[0] + above + below,
  }
}

pub fn Frame.view_box(self) -> Text { "{@left} {@top} {@width} {@height}" }

fn nearness(landing: Landing) -> Int { landing.east + landing.south }

fn pier(landing: Landing) -> List<Shape> {
  claim result.has(top(:floor, floor_of(landing)))

  floor = floor_of(landing)
  sides(floor, pier_depth, lit: :lit_pier, shaded: :shaded_pier) + [
    opening(:window, :south, halfway(floor.left, floor.near).down(190), 5, 56),
    opening(:window, :east, halfway(floor.near, floor.right).down(190), 5, 56),
    top(:floor, floor),
    top(:inlay, square(floor.middle(), 11)),
  ]
}

// The face that joins the end of one tread to the start of the next. Only the claims below use it.
fn riser_between(upper: Slab, lower: Slab, runs_east: Bool) -> Shape {
  if runs_east {
    polygon(:shaded, [upper.near, upper.right, lower.far, lower.left])
  } else {
    polygon(:lit, [upper.left, upper.near, lower.right, lower.far])
  }
}

fn staircase(flight: Flight) -> List<Shape> {
  proved require flight.heading() is :east | :south
  spec steps = treads_of(flight)

  // It has just the flight's own treads.
  claim every step in steps { result.has(top(:tread, step)) }
  claim result.count(it => it.paint == :tread) == flight.rise().abs() + 1

  // Where the risers face the viewer, each fills the gap between its two treads.
  claim if flight.rise() < 0 {
    every i in 1..steps.size {
      result.has(riser_between(steps[i - 1], steps[i], flight.heading() == :east))
    }
  }

  slabs = treads_of(flight)
  runs_east = flight.heading() == :east
  var stones =
    arch(slabs.flat_map(it => [if runs_east { it.left } else { it.right }, it.near]), runs_east)
  for i, slab in slabs {
    invariant every step in slabs[..i] { stones.has(top(:tread, step)) }
    invariant stones.count(it => it.paint == :tread) == i
    invariant if flight.rise() < 0 {
      every j in 1..min(i + 1, slabs.size) {
        stones.has(riser_between(slabs[j - 1], slabs[j], runs_east))
      }
    }

    if flight.rise() < 0 and i < slabs.size - 1 {
      stones.push(
        if runs_east {
          wall(:shaded, slab.near, slab.right, riser)
        } else {
          wall(:lit, slab.left, slab.near, riser)
        }
      )
    }

    stones.push(top(:tread, slab))
    if flight.rise() > 0 and i < slabs.size - 1 { stones.push(shadow(slab, runs_east)) }
  }

  stones
}

// A flight that climbs toward the viewer has its risers turned away, so each is marked by the
// shadow at its foot.
fn shadow(slab: Slab, runs_east: Bool) -> Shape {
  (back, corner) = if runs_east { (slab.left, slab.right) } else { (slab.right, slab.left) }
  length = min(shadow_length, (slab.near.y - back.y) / 2)
  reach =
    [corner, slab.near].map(it => if runs_east { it.east(-length) } else { it.south(-length) })
  polygon(:shadow, reach + [slab.near, corner])
}

// The wall under a flight whose near side has this outline, and the underside of its arch.
fn arch(outline: [Point], runs_east: Bool) -> List<Shape> {
  claim result.count(it => it.paint == :tread) == 0

  curve = arch_curve(outline[0], outline[outline.size - 1])

  // The underside shows only as far as the curve is steeper than the line of sight.
  var seen = 1
  while 3 * (curve[seen - 1].y - curve[seen].y) > 2 * (curve[seen].x - curve[seen - 1].x).abs() {
    seen += 1
  }

  behind =
    curve[..seen].map(it => if runs_east { it.south(-side * pace) } else { it.east(-side * pace) })
  [
    polygon(if runs_east { :shaded } else { :lit }, curve[..seen] + behind.reversed()),
    polygon(if runs_east { :lit } else { :shaded }, outline + curve.reversed()),
  ]
}

// Half of an ellipse, which leans with the flight so that it stays under every tread.
fn arch_curve(start: Point, end: Point) -> List<Point> {
  height = min((end.x - start.x).abs() * 2 / 3, 170)
  List.filled_by(arch_segments + 1, i => {
    angle = pi * F64(i) / F64(arch_segments)
    share = (1.0 - angle.cos()) / 2.0
    Point {
      x: start.x + scaled(end.x - start.x, share),
      y: start.y + scaled(end.y - start.y, share) + 110 + scaled(height, 1.0 - angle.sin()),
    }
  })
}

fn scaled(length: Int, share: F64) -> Int { shapes.rounded(F64(length) * share) }
