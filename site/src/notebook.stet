// The visitor's notebook, beside the drawing.
import ./chart { Chart }
import ./circuit_list { CircuitList }
import ./finder { FindButton, Seeking }
import ./footsteps { SoundButton }
import ./help { HelpButton }
import ./journey
import ./letters { Invitation }
import ./own_room
import ./saving
import ./wing_picker { WingPicker }

pub view Notebook() {
  <aside class="notebook" aria-label="Notebook">
    <h1>"Stairs That Never Arrive"</h1>
    <div class="tools">
      <WingPicker/>
      <SoundButton/>
      <HelpButton/>
    </div>
    if saving.is_unsaved {
      <p class="unsaved" role="status">
        "Your walk isn't being saved. A reload goes back to the last saved one."
      </p>
    }
    <Invitation errand={journey.errand} key="{journey.wing.name} {journey.errand.number}"/>
    <section class="circuits"><h2 class="eyebrow">"Circuits"</h2><CircuitList/></section>
    <section class="map">
      <header><h2 class="eyebrow">"Map"</h2><FindButton key={journey.wing.name}/></header>
      if own_room.sought is some(room) { <Seeking room={room} key={room}/> }
      <Chart/>
    </section>
  </aside>
}
