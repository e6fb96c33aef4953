// These read the shapes back from their paths, and ask which one is painted last at a point.
import test_tabs { css }
import ./helpers { change_wing, open_page }
import ./plans { wings }
import ./shapes { Paint }

data Outline { paint: Paint, corners: List<Point> }

// A curve is given a polygon that holds it: its control points, or for a dome, a box.
fn read_back(shape: Shape) -> Outline {
  (straight, arcs) = shape.path.cut('a')
  var spaced: Text = straight
  for command in ["M", "L", "C", "Z"] { spaced = spaced.replace(command, " ") }
  numbers = spaced.words().list().map(it => it.to_int() else panic("a path has whole numbers"))
  points = List.filled_by(numbers.size / 2, i => Point { x: numbers[2 * i], y: numbers[2 * i + 1] })
  if arcs is none { return Outline { paint: shape.paint, corners: points } }

  (width, above) = if shape.paint == :lit_roof { (152, 120) } else { (76, 0) }
  (left, right) = (points[0].up(above), Point { x: points[0].x + width, y: points[0].y - above })
  Outline { paint: shape.paint, corners: [left, right, right.down(170), left.down(170)] }
}

// Shadows and inlays only tint what's under them.
fn stones_of(wing: Wing) -> List<Outline> {
  draw(wing).filter(it => it.paint is not :shadow | :inlay).map(it => read_back(it))
}

// A line that goes right from inside a polygon crosses it an odd number of times.
fn holds(corners: [Point], point: Point) -> Bool {
  var is_inside = false
  for i, a in corners {
    b = corners[(i + 1) % corners.size]
    if (a.y > point.y) == (b.y > point.y) { continue }
    turn = (b.x - a.x) * (point.y - a.y) - (point.x - a.x) * (b.y - a.y)
    if turn != 0 and (turn > 0) == (b.y > a.y) { is_inside = not is_inside }
  }

  is_inside
}

fn seen_at(stones: [Outline], point: Point) -> Outline? {
  stones.last_where(it => holds(it.corners, point))
}

fn corners_of(slab: Slab) -> List<Point> { [slab.far, slab.right, slab.near, slab.left] }

// A grid of points inside a parallelogram, out to a twelfth of the way from its edges.
fn points_in(corners: [Point]) -> List<Point> {
  (start, one, other) = (corners[0], corners[1], corners[3])
  twelfths = [1, 3, 6, 9, 11]
  twelfths.flat_map(i => twelfths.map(j => Point {
    x: start.x + ((one.x - start.x) * i + (other.x - start.x) * j) / 12,
    y: start.y + ((one.y - start.y) * i + (other.y - start.y) * j) / 12,
  }))
}

fn drawn_flights(wing: Wing) -> List<Flight> {
  wing.flights().filter(it => it.heading() is :east | :south)
}

test "nothing is painted over a landing or a tread, but the step up from it" {
  for wing in wings {
    stones = stones_of(wing)
    for flight in drawn_flights(wing) {
      tops = treads_of(flight).map(it => Outline { paint: :tread, corners: corners_of(it) })
        + [Outline { paint: :floor, corners: corners_of(floor_of(flight.to)) }]
      for i in 0..tops.size - 1 {
        in_front = if flight.rise() > 0 { tops[i..] } else { tops[i..i + 1] }
        for point in points_in(tops[i].corners) {
          expect seen_at(stones, point) == seen_at(in_front, point)
        }
      }
    }

    for landing in wing.landings() {
      floor = Outline { paint: :floor, corners: corners_of(floor_of(landing)) }
      steps_up = drawn_flights(wing)
        .filter(it => it.from == landing and it.rise() > 0)
        .map(it => Outline { paint: :tread, corners: corners_of(treads_of(it)[1]) })
      for point in points_in(floor.corners) {
        expect seen_at(stones, point) == (seen_at(steps_up, point) else floor)
      }
    }
  }
}

test "a riser that faces the viewer fills the whole gap between its two treads, and shows" {
  for wing in wings {
    stones = stones_of(wing)
    for flight in drawn_flights(wing).filter(it => it.rise() < 0) {
      slabs = treads_of(flight)
      for i in 1..slabs.size {
        (upper, lower) = (slabs[i - 1], slabs[i])
        gap = if flight.heading() == :east {
          Outline { paint: :shaded, corners: [upper.near, upper.right, lower.far, lower.left] }
        } else {
          Outline { paint: :lit, corners: [upper.left, upper.near, lower.right, lower.far] }
        }

        for point in points_in(gap.corners) { expect seen_at(stones, point) == gap }
      }
    }
  }
}

test "a wall hangs from the whole side of every tread, and a pier from every landing" {
  for wing in wings {
    stones = stones_of(wing)
    var edges = List<(Paint, Point, Point)>()
    for floor in wing.landings().map(it => floor_of(it)) {
      edges.extend([(:lit_pier, floor.left, floor.near), (:shaded_pier, floor.right, floor.near)])
    }

    for flight in drawn_flights(wing) {
      for slab in treads_of(flight) {
        edges.push(
          if flight.heading() == :east {
            (:lit, slab.left, slab.near)
          } else {
            (:shaded, slab.right, slab.near)
          }
        )
      }
    }

    for (paint, start, end) in edges {
      below = points_in([start, end, end.down(riser), start.down(riser)])
      walls =
        stones.filter(it => it.paint == paint and it.corners.has(start) and it.corners.has(end))
      expect walls.any(it => below.all(point => holds(it.corners, point)))
    }
  }
}

test "the page paints just those shapes, in that order" with test_tabs {
  set_time_limit(120s)
  wing = wings[each(0..wings.size)]
  tab = open_page()
  change_wing(tab, wing.name)
  stones = draw(wing)
  expect tab.count(css(".building path")) == stones.size
  for i, shape in stones {
    expect tab.attribute(css(".building > path.{shape.paint.name}:nth-of-type({i + 1})"), "d")
      == shape.path
  }
}
