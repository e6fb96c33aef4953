// The visitor's notebook, beside the drawing.
import ./circuit_list { CircuitList }
import ./journey
import ./letters { Invitation }

pub view Notebook() {
  <aside class="notebook" aria-label="Notebook">
    <h1>"Stairs That Never Arrive"</h1>
    <Invitation place={journey.visit.destination} key={journey.visit.calls.size}/>
    <CircuitList/>
  </aside>
}
