// Tells a press that she meant from a stray one. All of the judging is here, in three guards:
// - `is_stray` keeps a press from moving her, if it's the second half of a double click on
//   something that has gone, or began before she arrived. steering.stet asks this for every move,
//   so a new button needs no guard of its own.
// - `ignores_key` keeps a held key from repeating while she walks or once she has arrived, and
//   Escape from ever repeating.
// - `drawing_ignores` keeps a press from walking or panning, anywhere that a panel was until a
//   click closed it. That's only for a panel that calls `note_closing_panel`.
//
// It listens at the window, and so needs to know nothing of the dialogs, lists and notices that
// come and go.
import browser
import page
import ./screen { Layout }
import ./walking

// Both waits last this long.
const double_click_ms = 500.0

// How far a hand may slip between the halves of a double click or tap, in pixels.
const slip = 32.0

// What a press fell on, and where in the window.
data Spot { control: Element, x: F64, y: F64 }

data Press { spot: Spot?, is_stray: Bool = false }
data Click { spot: Spot, time_stamp: F64 }

// Where the parts of a panel were when a click or a tap closed it.
data ClosedPanel { boxes: List<page.Rect>, time_stamp: F64 }

// The pointers that are down, by their ids, and those that were lifted lately.
var held = Map<Int, Press>()
var clicks: List<Click> = []

var closed_panel: ClosedPanel? = none

// Whether the latest key to go down did so before she arrived.
var is_key_stray = false

// Whether the press that the page is now acting on mustn't move her.
pub var is_stray = false

// A key that's held repeats faster than she walks, and mustn't pile up flights. Nor may the Escape
// that stopped her go on to close what's said when she arrives.
pub fn ignores_key(event: KeyEvent, is_escape: Bool) -> Bool {
  @is_key_stray or (event.repeat and (walking.is_walking or is_escape))
}

pub fn drawing_ignores(press: PointerEvent) -> Bool {
  panel = @closed_panel else return false
  comes_soon_after(press, panel.time_stamp)
    and panel.boxes.any(
      box => box.x <= press.client_x <= box.x + box.width
        and box.y <= press.client_y <= box.y + box.height
    )
}

// A panel over the drawing calls this from the click that closes it, with selectors for its parts.
pub fn note_closing_panel(click: PointerEvent, parts: [Str]) {
  // A key that presses the button makes a click too, but counts none.
  if click.click_count == 0 or not Layout.can_be_measured() { return }
  boxes = parts.filter_map(it => page.rect(it))
  @closed_panel = ClosedPanel { boxes, time_stamp: click.time_stamp }
}

// She has arrived, so every press that has begun is stray. That includes the latest, since a tap's
// click comes a moment after the finger is lifted.
pub fn note_arrival() {
  for _, edit press in @held { press.is_stray = true }
  @is_key_stray = true
  @is_stray = true
}

// A press is stray if it falls on something that a click has only just uncovered. The page passes
// each one on, since its events are timed by the same clock as a Click, in a test too.
pub fn look_for_double(event: PointerEvent) {
  spot = @held.get(event.id)?.spot else return
  @clicks.retain(it => comes_soon_after(event, it.time_stamp))
  @held[event.id].is_stray = @clicks.any(
    it => (spot.x - it.spot.x).hypot(spot.y - it.spot.y) <= slip
      and not spot.control.is_same_node(it.spot.control)
      and it.spot.is_uncovered()
  )
}

fn comes_soon_after(press: PointerEvent, time_stamp: F64) -> Bool {
  press.time_stamp - time_stamp < double_click_ms
}

// These hear each event before any control does.
task listen {
  window.on_pointerdown(it => @held[it.pointer_id] = Press { spot: spot_of(it) }, capture: true)
  window.on_pointerup(it => lift(it.pointer_id), capture: true)
  window.on_pointercancel(it => _ = @held.swap_remove(it.pointer_id), capture: true)
  window.on_keydown(it => hear_key(it.repeat), capture: true)

  // Space presses a button as it's let go.
  window.on_keyup(it => if @is_key_stray { it.prevent_default() }, capture: true)

  // A key or a screen reader makes a click too, but counts none.
  window.on_click(it => if it.detail == 0 { @is_stray = false }, capture: true)
  await sleep(forever)
}

fn spot_of(event: browser.PointerEvent) -> Spot? {
  if not Layout.can_be_measured() { return none }
  target = try event.target?.as<Element>()
  control = target.closest("button, .drawing") else target
  Spot { control, x: event.client_x, y: event.client_y }
}

// Whether what was pressed has since closed, or moved away.
fn Spot.is_uncovered(self) -> Bool {
  box = @control.get_bounding_client_rect()
  not (box.left <= @x <= box.right and box.top <= @y <= box.bottom)
}

fn lift(id: Int) {
  press = @held.swap_remove(id) else return
  @is_stray = press.is_stray
  if press.spot is some(spot) {
    @clicks.push(Click { spot, time_stamp: window.performance.now() })
  }
}

fn hear_key(is_repeat: Bool) {
  if not is_repeat { @is_key_stray = false }
  @is_stray = @is_key_stray

  // If this key closes a dialog, an earlier click in it mustn't be taken to have done that.
  @clicks.retain(it => it.spot.is_uncovered())
}
