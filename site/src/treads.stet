// Where each landing and tread goes in the drawing. It's all in whole numbers, so things that meet
// do so exactly.
import ./stairs { Flight, Landing }

// A landing's side and a flight's width, in paces.
pub const side = 3

// A pace has twelve parts, and each goes three units across the drawing and two down.
pub const pace = 12

// One step up is drawn as one pace north and one pace west would be.
pub const riser = 2 * 2 * pace

pub data Point { x: Int, y: Int }

// The top of a landing or a tread.
pub data Slab { far: Point, right: Point, near: Point, left: Point }

pub data Edge { start: Point, end: Point }

pub fn Point.east(self, parts: Int) -> Point { Point { x: @x + 3 * parts, y: @y + 2 * parts } }
pub fn Point.south(self, parts: Int) -> Point { Point { x: @x - 3 * parts, y: @y + 2 * parts } }
pub fn Point.up(self, units: Int) -> Point { Point { x: @x, y: @y - units } }
pub fn Point.down(self, units: Int) -> Point { Point { x: @x, y: @y + units } }

pub fn Slab.new(far: Point, east: Int, south: Int) -> Slab {
  Slab { far, right: far.east(east), near: far.east(east).south(south), left: far.south(south) }
}

pub fn Slab.middle(self) -> Point {
  Point { x: (@far.x + @near.x) / 2, y: (@far.y + @near.y) / 2 }
}

pub fn floor_of(landing: Landing) -> Slab {
  far = Point { x: 0, y: 0 }.east(landing.east * pace).south(landing.south * pace)
  Slab(far, side * pace, side * pace)
}

// A flight is drawn from its far end, whichever way it's walked.
pub fn toward_viewer(flight: Flight) -> Flight {
  claim result.heading() is :east | :south
  claim result == flight or result == flight.reversed()

  if flight.heading() is :east | :south { flight } else { flight.reversed() }
}

// The level distance between the flight's two landings, in parts of a pace.
pub fn span(flight: Flight) -> Int {
  drawn = toward_viewer(flight)
  apart = max(drawn.to.east - drawn.from.east, drawn.to.south - drawn.from.south)
  (apart + drawn.rise() - side) * pace
}

// The flight's treads, from the far end to the near one, with a riser between each and the next.
pub fn treads_of(flight: Flight) -> List<Slab> {
  spec way = toward_viewer(flight)
  spec runs_east = way.heading() == :east

  // The drawing has exactly the steps that are counted.
  claim result.size == flight.rise().abs() + 1

  // The flight shares a whole edge with each of its landings.
  claim far_edge(result[0], runs_east) == near_edge(floor_of(way.from), runs_east)
  claim near_edge(result[result.size - 1], runs_east) == far_edge(floor_of(way.to), runs_east)

  // Each tread starts one riser straight above or below the end of the last.
  claim every i in 1..result.size {
    is_above(
      far_edge(result[i], runs_east),
      near_edge(result[i - 1], runs_east),
      if way.rise() > 0 { riser } else { -riser },
    )
  }

  drawn = toward_viewer(flight)
  List.filled_by(drawn.rise().abs() + 1, i => tread(drawn, i))
}

fn tread(drawn: Flight, index: Int) -> Slab {
  floor = floor_of(drawn.from)
  lift = if drawn.rise() > 0 { index * riser } else { -index * riser }
  (start, end) = (tread_start(drawn, index), tread_start(drawn, index + 1))
  if drawn.heading() == :east {
    Slab(floor.right.east(start).up(lift), end - start, side * pace)
  } else {
    Slab(floor.left.south(start).up(lift), side * pace, end - start)
  }
}

// How far along the flight a tread starts. The first and the last are level with their landings, so
// they're half as long as the others.
pub fn tread_start(flight: Flight, index: Int) -> Int {
  steps = flight.rise().abs()
  if index <= 0 { return 0 }
  if index > steps { return span(flight) }
  span(flight) * (2 * index - 1) / (2 * steps)
}

fn far_edge(slab: Slab, runs_east: Bool) -> Edge {
  Edge { start: slab.far, end: if runs_east { slab.left } else { slab.right } }
}

fn near_edge(slab: Slab, runs_east: Bool) -> Edge {
  Edge { start: if runs_east { slab.right } else { slab.left }, end: slab.near }
}

spec fn is_above(upper: Edge, lower: Edge, height: Int) -> Bool {
  upper.start.x == lower.start.x
    and upper.start.y == lower.start.y - height
    and upper.end.x == lower.end.x
    and upper.end.y == lower.end.y - height
}
