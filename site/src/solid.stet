// A route as it would have to be built in real space, where a lap that climbs can't close. From the
// drawing's one point of view its laps hide each other exactly, and from any other they come apart.
import ./shapes { Paint, Shape, polygon }
import ./stairs { Flight, Heading }
import ./stride
import ./treads { Point, pace, riser, side, tread_start }

// A landing or a tread, one step thick. Its middle and its size are in parts of a pace.
pub data Block { east: F64, south: F64, height: Int, length: F64, breadth: F64, top: Paint }

const width = F64(side * pace)
const sinking_degrees = 70.0

table bearing(heading: Heading) -> (F64, F64) {
  :north => (0.0, -1.0)
  :east  => (1.0, 0.0)
  :south => (0.0, 1.0)
  :west  => (-1.0, 0.0)
}

// The first block is the route's first landing, and the last is its last.
pub fn build(route: [Flight]) -> List<Block> {
  var landing = Block {
    east: 0.0,
    south: 0.0,
    height: 0,
    length: width,
    breadth: width,
    top: :floor,
  }

  var blocks: List<Block> = [landing]
  for flight in route {
    for i in 0..=flight.rise().abs() { blocks.push(tread(landing, flight, i)) }
    landing = landing.moved(flight.heading(), stride.length(flight), flight.rise())
    blocks.push(landing)
  }

  blocks
}

fn tread(landing: Block, flight: Flight, index: Int) -> Block {
  (start, end) = (F64(tread_start(flight, index)), F64(tread_start(flight, index + 1)))
  rise = if flight.rise() > 0 { index } else { -index }
  var block = landing.moved(flight.heading(), (width + start + end) / 2.0, rise)
  if flight.heading() is :east | :west {
    block.length = end - start
  } else {
    block.breadth = end - start
  }

  block.top = :tread
  block
}

fn Block.moved(self, heading: Heading, distance: F64, rise: Int) -> Block {
  (east, south) = bearing(heading)
  Block {
    ..self,
    east: @east + east * distance,
    south: @south + south * distance,
    height: @height + rise,
  }
}

// Where a point of the block's top is drawn, when everything is turned by this many degrees. The
// point is given in shares of the block's size, from its middle.
pub fn Block.point(self, degrees: F64, share: (F64, F64) = (0.0, 0.0)) -> Point {
  (east, south) = (@east + share.0 * @length, @south + share.1 * @breadth)
  (sin, cos) = (degrees.to_radians().sin(), degrees.to_radians().cos())
  (turned_east, turned_south) = (east * cos + south * sin, south * cos - east * sin)
  (depth, height) = foreshortening(degrees)
  Point {
    x: shapes.rounded(3.0 * (turned_east - turned_south)),
    y: shapes.rounded(2.0 * depth * (turned_east + turned_south) - height * F64(riser * @height)),
  }
}

// The eye sinks as it moves away from the drawing's point of view, so that the laps show as
// storeys. This is how much depths shrink for that, and how much heights grow.
fn foreshortening(degrees: F64) -> (F64, F64) {
  sunk = min(min(degrees, 360.0 - degrees) / sinking_degrees, 1.0)
  (1.0 - 0.7 * sunk, 1.0 + 0.25 * sunk)
}

// Each block rests on another, so that the steps hold together. They're seen from above, so a
// higher one is never behind a lower one.
pub fn draw(blocks: [Block], degrees: F64) -> List<Shape> {
  courses = blocks + blocks.map(it => Block { ..it, height: it.height - 1, top: :lit })
  courses.sorted_by(it => (it.height, it.point(degrees).y)).flat_map(it => faces(it, degrees))
}

fn faces(block: Block, degrees: F64) -> List<Shape> {
  corners =
    [(-0.5, -0.5), (0.5, -0.5), (0.5, 0.5), (-0.5, 0.5)].map(it => block.point(degrees, share: it))
  thickness = shapes.rounded(F64(riser) * foreshortening(degrees).1)
  var seen = List<Shape>()
  for i, start in corners {
    // The corners go clockwise, so the sides that face the viewer run from right to left.
    end = corners[(i + 1) % 4]
    if end.x < start.x {
      seen.push(shapes.wall(if end.y < start.y { :lit } else { :shaded }, start, end, thickness))
    }
  }

  seen + [polygon(block.top, corners)]
}
