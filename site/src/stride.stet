// Part of the way along a flight, from the middle of one landing to the middle of the next.
import ./stairs { Flight }
import ./treads { floor_of, pace, riser, side, span, tread_start }

// She takes this many parts of a pace to get over a riser.
const step_over = 12.0

// `gone` is the level distance that she has covered, in parts of a pace.
pub data Stride { flight: Flight, gone: F64 }

pub fn length(flight: Flight) -> F64 { F64(span(flight) + side * pace) }

// How far she has to go to reach each riser.
pub fn risers(flight: Flight) -> List<F64> {
  List.filled_by(flight.rise().abs(), i => F64(side * pace / 2 + tread_start(flight, i + 1)))
}

// The steps that she has climbed so far, which is negative if the flight descends.
pub fn Stride.rise(self) -> Int {
  passed = risers(@flight).count(at => at <= @gone)
  if @flight.rise() > 0 { passed } else { -passed }
}

// Where her feet are in the drawing.
pub fn Stride.feet(self) -> (F64, F64) {
  start = floor_of(@flight.from).middle()
  steps = risers(@flight).sum(at => ((@gone - at) / step_over + 0.5).clamp(0.0, 1.0))
  lift = steps * F64(if @flight.rise() > 0 { riser } else { -riser })
  across = if @flight.heading() is :north | :east { 3.0 } else { -3.0 }
  down = if @flight.heading() is :east | :south { 2.0 } else { -2.0 }
  (F64(start.x) + across * @gone, F64(start.y) + down * @gone - lift)
}

// The line that her feet follow along the whole flight, as an SVG path.
pub fn track(flight: Flight) -> Text {
  bends = risers(flight).flat_map(at => [at - step_over / 2.0, at + step_over / 2.0])
  points = ([0.0] + bends + [length(flight)]).map(gone => Stride { flight, gone }.feet())
  "M" + points.map(((x, y)) => "{x.to_fixed(0)} {y.to_fixed(0)}").join("L")
}
