// What's said over the drawing, by the first tip or by a resident at a door, and closing it.
import icons { Icon }
import page
import ./help { FirstTip }
import ./journey
import ./letters { Doorstep }
import ./presses { double_click_ms }

// Where a panel and its button were when a tap or a click closed them.
data Closing { boxes: List<page.Rect>, time_stamp: F64 }

var last_closing: Closing? = none
var has_closed_tip = false
var has_closed_doorstep = false

live shows_tip =
  journey.walk_at_end.history.is_empty() and not journey.is_trying and not @has_closed_tip

live shows_doorstep = journey.is_at_a_door and not @has_closed_doorstep

task speak_at_each_stop {
  restart on journey.wing.name, journey.walk.history

  @has_closed_doorstep = false
}

pub fn close() {
  if @shows_tip {
    @has_closed_tip = true
  } else if @shows_doorstep {
    @has_closed_doorstep = true
  } else {
    return
  }

  // The arrow keys wouldn't walk if the focus were left on the wing's picker.
  Window.focus("stage")
}

fn close_by_click(event: PointerEvent) {
  note_closing(event, [".speech > *", ".speech .close"])
  close()
}

// Remembers where the parts of a panel are, as this click closes it.
pub fn note_closing(event: PointerEvent, selectors: [Str]) {
  // A key that presses the button makes a click too, but counts none.
  if event.click_count > 0 {
    boxes = selectors.filter_map(it => page.rect(it))
    @last_closing = Closing { boxes, time_stamp: event.time_stamp }
  }
}

// Whether this press may be the second half of a double click on a panel that has now gone.
pub fn was_just_at(press: PointerEvent) -> Bool {
  closing = @last_closing else return false
  press.time_stamp - closing.time_stamp < double_click_ms
    and closing.boxes.any(
      box => box.x <= press.client_x <= box.x + box.width
        and box.y <= press.client_y <= box.y + box.height
    )
}

pub view Speech() {
  <div class="speech" role="presentation" aria-live="polite" on.click={close_by_click(event)}>
    if @shows_tip {
      <FirstTip><CloseButton label="Close the tip"/></FirstTip>
    }
    if @shows_doorstep {
      <Doorstep place={journey.walk.place()}><CloseButton label="Close the speech"/></Doorstep>
    }
  </div>
}

// Its click is heard by the panel round it.
view CloseButton(label: Str) {
  <button class="close" aria-label={label}><Icon name={icons.x}/></button>
}
