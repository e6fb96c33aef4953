// Sums for the camera and the pointer.
import page { Rect }
import extra/gestures { Motion, Placement }
import ./masonry { Frame }
import ./shapes { rounded }
import ./stairs { Landing }
import ./towers
import ./treads { Point, floor_of }
import ./wing { Tower, Wing }

pub const closest_scale = 4.0

// How near a landing's middle, in the drawing's units, the pointer has to be to choose it.
const landing_reach = 290.0
const tower_reach = 110.0

// The camera keeps this much room round the visitor's waist, in the drawing's units.
const clearance = 190.0
const waist_height = 90.0

// And it keeps this much between her feet and a panel.
const elbow_room = 70.0

// A drawing that's fewer pixels wide than this has no room for its signs to stay the same size.
const narrowest_drawing = 260.0

// What the signs are fitted to: all that shows without zooming, and how many of the drawing's units
// they take a pixel to be. If that's 0, they just shrink with the drawing.
pub data Sight { frame: Frame, pixel: F64 = 0.0 }

// For a frame that's fitted in an element of this size.
pub fn sight(frame: Frame, width: F64, height: F64) -> Sight? {
  unit = try units_per_pixel(frame, width, height)
  corner = try in_frame(Motion { x: 0.0, y: 0.0 }, frame, width, height)
  Sight {
    frame: Frame {
      left: rounded(corner.x),
      top: rounded(corner.y),
      width: rounded(width * unit),
      height: rounded(height * unit),
    },
    pixel: min(unit, F64(frame.width) / narrowest_drawing),
  }
}

// A very low window leaves the drawing no height. Then this is none, as is all that depends on it.
fn units_per_pixel(frame: Frame, width: F64, height: F64) -> F64? {
  if width <= 0.0 or height <= 0.0 { return none }
  max(F64(frame.width) / width, F64(frame.height) / height)
}

// Turns a motion in the pixels of an element into one in the units of the frame that's fitted in
// it.
pub fn in_frame(motion: Motion, frame: Frame, width: F64, height: F64) -> Motion? {
  unit = try units_per_pixel(frame, width, height)
  (x, y) = middle(frame)
  Motion {
    ..motion,
    x: x + (motion.x - width / 2.0) * unit,
    y: y + (motion.y - height / 2.0) * unit,
    dx: motion.dx * unit,
    dy: motion.dy * unit,
  }
}

pub fn middle(frame: Frame) -> (F64, F64) {
  (F64(frame.left) + F64(frame.width) / 2.0, F64(frame.top) + F64(frame.height) / 2.0)
}

// The nearest placement that has some of the drawing at the middle of the frame.
pub fn kept_in_sight(placement: Placement, frame: Frame) -> Placement {
  (x, y) = middle(frame)
  scale = placement.scale
  Placement {
    x: placement.x.clamp(x - F64(frame.left + frame.width) * scale, x - F64(frame.left) * scale),
    y: placement.y.clamp(y - F64(frame.top + frame.height) * scale, y - F64(frame.top) * scale),
    scale,
  }
}

// The nearest placement that has the visitor well inside the frame.
pub fn showing(placement: Placement, frame: Frame, feet: (F64, F64)) -> Placement {
  (x, y) = (feet.0 * placement.scale, (feet.1 - waist_height) * placement.scale)
  margin = clearance * placement.scale
  Placement {
    ..placement,
    x: inside(placement.x + x, frame.left, frame.width, margin) - x,
    y: inside(placement.y + y, frame.top, frame.height, margin) - y,
  }
}

// Lifts the drawing, if that's needed to bring the visitor out from behind a panel at the foot of
// the stage. The panel and the element that the frame is fitted in are both in the window's pixels.
pub fn clear_of(
  placement: Placement,
  frame: Frame,
  feet: (F64, F64),
  panel: Rect,
  drawing: Rect,
) -> Placement {
  top_edge = in_frame(
    Motion { x: panel.x - drawing.x, y: panel.y - drawing.y, dx: panel.width },
    frame,
    drawing.width,
    drawing.height,
  ) else return placement
  x = placement.x + feet.0 * placement.scale
  margin = elbow_room * placement.scale
  if x + margin < top_edge.x or x - margin > top_edge.x + top_edge.dx { return placement }

  // In a very low window the panel covers the whole frame, and her head mustn't be lifted out of
  // it.
  feet_y = max(top_edge.y - margin, F64(frame.top) + 2.0 * waist_height * placement.scale)
  Placement { ..placement, y: min(placement.y, feet_y - feet.1 * placement.scale) }
}

pub fn inside(at: F64, start: Int, length: Int, margin: F64) -> F64 {
  at.clamp(F64(start) + margin, F64(start + length) - margin)
}

// The landing that's meant by pointing here. A tower stands for the landing at its door.
pub fn landing_at(wing: Wing, x: F64, y: F64) -> Landing? {
  if wing.towers.first_where(it => covers(it, x, y)) is some(tower) { return tower.landing }
  nearest = try wing.landings().min_by(it => distance(floor_of(it).middle(), x, y))
  if distance(floor_of(nearest).middle(), x, y) <= landing_reach { nearest } else { none }
}

fn covers(tower: Tower, x: F64, y: F64) -> Bool {
  foot = towers.foot(tower)
  (x - F64(foot.x)).abs() <= tower_reach and F64(towers.tip(tower).y) <= y <= F64(foot.y)
}

fn distance(point: Point, x: F64, y: F64) -> F64 { (F64(point.x) - x).hypot(F64(point.y) - y) }
