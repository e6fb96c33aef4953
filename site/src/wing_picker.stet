// Choosing a wing, and starting one over.
import icons { Icon }
import widgets/dialog
import widgets/menus
import ./journey
import ./plans { wings }
import ./saving
import ./visit { Visit }
import ./wing { Wing }

pub view WingPicker() {
  <menus.Select aria-label="Wing" class="picker">
    view label() { <span class="wing-name">{journey.wing.name}</span> }
    for number, wing in wings {
      <menus.Option
        selected={wing.name == journey.wing.name}
        aria-label={wing.name}
        aria-describedby="stars-{number}"
        on.click={enter(wing)}
      >
        <span class="choice">{wing.name}<small>{wing.motto}</small></span>
        <span id="stars-{number}" class="earned">
          if wing.name == journey.wing.name {
            {stars(journey.visit)}
          } else {
            <SavedStars wing={wing}/>
          }
        </span>
      </menus.Option>
    }
  </menus.Select>
  <button
    class="icon ghost"
    aria-label="Start this wing over"
    data-tip="Start this wing over"
    on.click={await ask_to_start_over()}
  >
    <Icon name={icons.eraser}/>
  </button>
}

fn stars(visit: Visit) -> Text {
  if visit.calls.is_empty() { "" } else { "★ {visit.stars()} of {visit.calls.size}" }
}

// A wing that she isn't in stays as it is, so its walk is read just once, as the list opens.
view SavedStars(wing: Wing) {
  var earned = stars(saving.visit_to(wing))

  {@earned}
}

// The focus goes to the drawing, so that the arrow keys walk and don't open the list again.
action enter(wing: Wing) {
  restart if running

  journey.enter(wing.name)
  await next_draw()
  Window.focus("stage")
}

fn ask_to_start_over() {
  name = journey.wing.name
  detail = "You'll be back at its gate, with nothing in the notebook. The other wings are kept."
  is_sure = await dialog.confirm(
    "Start {name} over?",
    detail: detail,
    accept: "Start over",
    is_destructive: true,
  )

  // Another tab may have moved her to another wing while the question was open.
  if is_sure and journey.wing.name == name { journey.start_over() }
}
