// The buttons and keys that move the visitor, and the keys that look round.
import icons { Icon }
import widgets/shortcuts { Command }
import ./journey
import ./presses
import ./scene
import ./speech
import ./stairs { Heading }
import ./steering { Move, steer }
import ./trying
import ./walking
import ./words { signed }

pub type Order = move(Move) | stop | look(right: Int, down: Int)

pub const commands: List<Command<Order>> = [
  Command { id: :move(:head(:north)), label: "Walk north ↗", keys: "up" },
  Command { id: :move(:head(:east)), label: "Walk east ↘", keys: "right" },
  Command { id: :move(:head(:south)), label: "Walk south ↙", keys: "down" },
  Command { id: :move(:head(:west)), label: "Walk west ↖", keys: "left" },
  Command { id: :move(:step_back), label: "Step back", keys: "z" },
  Command { id: :move(:retrace_all), label: "Retrace all", keys: "r" },
  Command { id: :stop, label: "Stop, or close what's said", keys: "escape" },
  Command { id: :look(0, -1), label: "Look up", keys: "shift+up" },
  Command { id: :look(1, 0), label: "Look right", keys: "shift+right" },
  Command { id: :look(0, 1), label: "Look down", keys: "shift+down" },
  Command { id: :look(-1, 0), label: "Look left", keys: "shift+left" },
]

var listener = shortcuts.Listener()

pub fn press_key(event: KeyEvent) {
  order = @listener.press(event, commands) else return
  if not presses.ignores_key(event, order == :stop) { obey(order) }
}

fn obey(order: Order) {
  match order {
    :move(move) => _ = steer(move)
    :stop => if walking.is_walking { walking.stop_at_next_landing() } else { speech.close() }
    :look(right, down) => scene.look(right, down)
  }
}

pub view Controls() {
  can_go_back = not trying.is_shown and not walking.walk_at_end.thread.is_empty()

  <div class="controls">
    <div class="compass" role="group" aria-label="Flights from here">
      for heading in [Heading.west, Heading.north, Heading.south, Heading.east] {
        <Way heading={heading}/>
      }
    </div>
    <div class="others">
      <button disabled={not walking.is_walking} on.click={obey(:stop)}>
        <Icon name={icons.hand}/>"Stop"
      </button>
      <button disabled={not can_go_back} on.click={obey(:move(:step_back))}>
        <Icon name={icons.undo_2}/>"Step back"
      </button>
      <button disabled={not can_go_back} on.click={obey(:move(:retrace_all))}>
        <Icon name={icons.rewind}/>"Retrace all"
      </button>
    </div>
  </div>
}

view Way(heading: Heading) {
  live flight = journey.wing.exit(walking.bound_for, heading)

  <button
    class="way {heading.name}"
    aria-label="Walk {heading.name}"
    aria-describedby="rise-{heading.name}"
    disabled={@flight is none or trying.is_shown}
    on.click={obey(:move(:head(heading)))}
  >
    <Icon name={icons.arrow_up_right}/>
    <span id="rise-{heading.name}">{@flight.map(it => signed(it.rise())) else ""}</span>
  </button>
}
