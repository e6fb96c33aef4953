// What's said over the drawing, by the first tip or by a resident at a door, and closing it.
import icons { Icon }
import ./help { FirstTip }
import ./journey
import ./letters { Doorstep }
import ./presses
import ./walking

var has_closed_tip = false
var has_closed_doorstep = false

live shows_tip =
  walking.walk_at_end.history.is_empty() and not journey.is_trying and not @has_closed_tip

live shows_doorstep = walking.is_at_a_door and not @has_closed_doorstep

task speak_at_each_stop {
  restart on journey.wing.name, journey.walk.history

  @has_closed_doorstep = false
}

pub fn close() {
  if @shows_tip {
    @has_closed_tip = true
  } else if @shows_doorstep {
    @has_closed_doorstep = true
  } else {
    return
  }

  // The arrow keys wouldn't walk if the focus were left on the wing's picker.
  Window.focus("stage")
}

fn close_by_click(event: PointerEvent) {
  presses.note_closing_panel(event, [".speech > *", ".speech .close"])
  close()
}

pub view Speech() {
  <div class="speech" role="presentation" aria-live="polite" on.click={close_by_click(event)}>
    if @shows_tip {
      <FirstTip><CloseButton label="Close the tip"/></FirstTip>
    }
    if @shows_doorstep {
      <Doorstep place={journey.walk.place()}><CloseButton label="Close the speech"/></Doorstep>
    }
  </div>
}

// Its click is heard by the panel round it.
view CloseButton(label: Str) {
  <button class="close" aria-label={label}><Icon name={icons.x}/></button>
}
