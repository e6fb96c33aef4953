// The visitor's notebook, beside the drawing.
import ./circuit_list { CircuitList }

pub view Notebook() {
  <aside class="notebook" aria-label="Notebook">
    <h1>"Stairs That Never Arrive"</h1>
    <CircuitList/>
  </aside>
}
