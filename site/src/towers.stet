// How a tower is drawn.
import ./shapes { Shape, halfway, opening, polygon, sides, square, top }
import ./treads { Point, Slab, floor_of, pace, side }
import ./wing { Roof, Tower }

const wall_height = 250
const reach = side * pace / 2

table roof_height(roof: Roof) -> Int {
  :dome        => 170
  :spire       => 230
  :battlements => 110
}

// The middle of the tower's floor, which is level with its landing.
pub fn foot(tower: Tower) -> Point {
  middle = floor_of(tower.landing).middle()
  if tower.stands == :to_the_north { middle.south(-side * pace) } else { middle.east(-side * pace) }
}

pub fn doorstep(tower: Tower) -> Point { halfway(foot(tower), floor_of(tower.landing).middle()) }

pub fn tip(tower: Tower) -> Point { foot(tower).up(wall_height + roof_height(tower.roof)) }

pub fn draw(tower: Tower, pier_depth: Int) -> List<Shape> {
  base = square(foot(tower), reach)
  eaves = foot(tower).up(wall_height)
  cornice = square(eaves, reach + 3)
  sides(base, pier_depth, lit: :lit_pier, shaded: :shaded_pier)
    + sides(square(eaves, reach), wall_height + 2)
    + openings(base, tower.stands == :to_the_north)
    + sides(cornice, 18, lit: :lit_roof, shaded: :shaded_roof)
    + [top(:floor, cornice)]
    + roof(tower.roof, eaves)
}

fn openings(base: Slab, has_south_door: Bool) -> List<Shape> {
  (south, east) = (halfway(base.left, base.near), halfway(base.near, base.right))
  if has_south_door {
    [opening(:door, :south, south, 10, 130), opening(:window, :east, east.up(90), 7, 60)]
  } else {
    [opening(:door, :east, east, 10, 130), opening(:window, :south, south.up(90), 7, 60)]
  }
}

fn roof(kind: Roof, eaves: Point) -> List<Shape> {
  peak = eaves.up(roof_height(kind))
  match kind {
    :spire => spire(square(eaves, reach), peak)
    :dome => dome(eaves) + spire(square(eaves.up(112), 2), peak)
    :battlements => battlements(eaves)
  }
}

fn spire(base: Slab, peak: Point) -> List<Shape> {
  [
    polygon(:lit_roof, [base.left, base.near, peak]),
    polygon(:shaded_roof, [base.near, base.right, peak]),
  ]
}

fn dome(eaves: Point) -> List<Shape> {
  [
    Shape {
      paint: :lit_roof,
      path: "M{eaves.x - 76} {eaves.y}a76 120 0 0 1 152 0a76 50 0 0 1 -152 0",
    },
    Shape {
      paint: :shaded_roof,
      path: "M{eaves.x} {eaves.y - 120}a76 120 0 0 1 76 120a76 50 0 0 1 -56 48q22 -100 -20 -168",
    },
  ]
}

fn battlements(eaves: Point) -> List<Shape> {
  corners = square(eaves.up(36), reach - 3)
  [corners.far, corners.left, corners.right, corners.near].flat_map(corner => {
    merlon = square(corner, 6)
    sides(merlon, 36, lit: :lit_roof, shaded: :shaded_roof) + [top(:floor, merlon)]
  })
}
