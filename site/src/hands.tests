// Pressing with a mouse or a finger. A point is in the window's pixels, and a Spot is a part of the
// drawing, wherever the window has put that.
import test_tabs { BoundingBox, BrowserTab, css, wait }

pub type Hand = mouse | finger

pub fn middle(box: BoundingBox) -> (F64, F64) {
  (box.x + box.width / 2.0, box.y + box.height / 2.0)
}

// This presses a point of the window, whatever is there.
pub fn hold_at(tab: BrowserTab, hand: Hand, point: (F64, F64)) {
  front = css(if tab.count(css("dialog")) > 0 { "dialog" } else { "html" })
  box = tab.bounding_box(front)
  if hand == :finger {
    tab.finger_down(front, point.0 - box.x, point.1 - box.y)
  } else {
    tab.point_at(front, point.0 - box.x, point.1 - box.y)
    tab.pointer_down()
  }
}

pub fn let_go(tab: BrowserTab, hand: Hand) {
  if hand == :finger { tab.finger_up() } else { tab.pointer_up() }
}

pub fn press_at(tab: BrowserTab, hand: Hand, point: (F64, F64)) {
  hold_at(tab, hand, point)
  let_go(tab, hand)
}

// Parts of The Twin Courts, in the drawing's units, before any pan or zoom.
pub table Spot      | x: F64 | y: F64 {
  gate              | -252.0 | 1008.0
  north_of_gate     | 36.0   | 672.0
  east_of_tea_house | 576.0  | 360.0
  belfry            | 1008.0 | -450.0
  sky               | 400.0  | -500.0
}

// `across` is how far to the right of it, for a drawing that has been or is being panned.
pub fn point_to(tab: BrowserTab, spot: Spot, across: F64 = 0.0) {
  tab.point_at(css(".drawing"), spot.x + across, spot.y)
}

pub fn click_on(tab: BrowserTab, spot: Spot, across: F64 = 0.0) {
  point_to(tab, spot, across: across)
  tab.pointer_down()
  tab.pointer_up()
}

// Where the window now has the gate of The Twin Courts, which is the lowest of its landings.
pub fn gate_box(tab: BrowserTab) -> BoundingBox {
  tab.bounding_boxes(css(".inlay")).max_by(it => it.y) else panic("a wing has landings")
}

fn distance(a: (F64, F64), b: (F64, F64)) -> F64 { (a.0 - b.0).hypot(a.1 - b.1) }

// Pans until a landing that she isn't on is at this point of the window.
pub fn put_a_landing_at(tab: BrowserTab, point: (F64, F64)) {
  stage = tab.bounding_box(css(".stage"))
  (x, y) = (stage.width * 0.6, stage.height * 0.35)
  for drags in 0..=10 {
    expect drags < 10
    her = tab.bounding_box(css(".visitor"))
    others = tab.bounding_boxes(css(".inlay")).filter(it => not it.overlaps(her)).map(middle)
    nearest = others.min_by(it => distance(it, point)) else panic("a wing has other landings")
    if distance(nearest, point) < 2.0 { break }
    tab.point_at(css(".stage"), x, y)
    tab.pointer_down()

    // A short drag would be taken for a click.
    tab.point_at(css(".stage"), x + 30.0, y)
    tab.point_at(
      css(".stage"),
      (x + point.0 - nearest.0).clamp(0.0, stage.width - 1.0),
      (y + point.1 - nearest.1).clamp(0.0, stage.height - 1.0),
    )
    tab.pointer_up()
  }

  // A press that came at once might be ignored as a double press.
  wait(1s)
}
