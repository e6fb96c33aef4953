// Flat shapes, as the text of SVG paths.
import ./treads { Point, Slab }

// What a shape is painted with. The style sheet has a class for each.
pub type Paint =
  | floor
  | tread
  | lit
  | shaded
  | lit_pier
  | shaded_pier
  | inlay
  | shadow
  | window
  | door
  | lit_roof
  | shaded_roof

pub data Shape { paint: Paint, path: Text }

// The two sides of a block that can be seen.
pub type Facing = south | east

pub fn line(points: [Point]) -> Text { "M" + points.map(point => "{point.x} {point.y}").join("L") }

pub fn polygon(paint: Paint, points: [Point]) -> Shape { Shape { paint, path: line(points) + "Z" } }

// A wall that hangs from the line between two points.
pub fn wall(paint: Paint, start: Point, end: Point, depth: Int) -> Shape {
  polygon(paint, [start, end, end.down(depth), start.down(depth)])
}

pub fn top(paint: Paint, slab: Slab) -> Shape {
  polygon(paint, [slab.far, slab.right, slab.near, slab.left])
}

pub fn sides(slab: Slab, depth: Int, lit: Paint = :lit, shaded: Paint = :shaded) -> List<Shape> {
  [wall(lit, slab.left, slab.near, depth), wall(shaded, slab.near, slab.right, depth)]
}

// A square slab, whose sides are `reach` parts of a pace from its middle.
pub fn square(middle: Point, reach: Int) -> Slab {
  Slab(middle.east(-reach).south(-reach), 2 * reach, 2 * reach)
}

// A round-headed door or window, with the middle of its sill at `sill`.
pub fn opening(paint: Paint, facing: Facing, sill: Point, reach: Int, height: Int) -> Shape {
  (left, right) = match facing {
    :south => (sill.east(-reach), sill.east(reach))
    :east => (sill.south(reach), sill.south(-reach))
  }

  crown = height + 4 * reach
  head = "C{left.x} {left.y - crown} {right.x} {right.y - crown} {right.x} {right.y - height}"
  Shape { paint, path: "{line([right, left, left.up(height)])}{head}Z" }
}

pub fn halfway(a: Point, b: Point) -> Point { Point { x: (a.x + b.x) / 2, y: (a.y + b.y) / 2 } }

pub fn rounded(length: F64) -> Int { length.round().to_int() else panic("a length is finite") }
