// A look at the thread from another side, which gives the trick away.
import widgets/dialog
import ./building { Stones }
import ./journey
import ./masonry
import ./solid
import ./stairs { Flight, total_rise }
import ./visitor { Figure }
import ./words { signed }

const most_flights = 16

// A thread that's shorter than a lap has nothing to give away.
const fewest_flights = 4

const resting_degrees = 70.0
const turning_ms = 3000.0

pub view SideView(on.close) {
  var degrees = 0.0
  var is_steered = Window.matches_media("(prefers-reduced-motion: reduce)")
  live thread = journey.walk.thread
  live is_example = @thread.size < fewest_flights
  live route: List<Flight> = if @is_example {
    example()
  } else {
    @thread[max(@thread.size - most_flights, 0)..]
  }

  task turn_by_itself {
    run while not @is_steered

    await sleep(800ms)
    start = await Window.next_frame()
    while @degrees < resting_degrees {
      share = min((await Window.next_frame() - start) / turning_ms, 1.0)
      @degrees = resting_degrees * share * share * (3.0 - 2.0 * share)
    }
  }

  <dialog.Dialog aria-label="From the side" class="side-view" on.close={on.close()}>
    // The focus begins here so that a low window shows the caption.
    <h2 tabindex="-1" autofocus>"From the side"</h2>
    <p class="caption">
      if @is_example {
        "You haven't gone far yet, so here are three laps of {journey.wing.courtyards[0].name} Court."
      } else {
        "The last {@route.size} flights of your thread lead from {signed(journey.walk.altitude - total_rise(@route))} to {signed(journey.walk.altitude)}."
      }
    </p>
    <Model route={@route} degrees={@degrees}/>
    <div class="turner">
      <label>
        "Turn it. The ends only meet from one point of view."
        <input
          type="range"
          aria-label="Turn"
          min="0"
          max="360"
          step="any"
          value={@degrees}
          on.input={
            @is_steered = true
            @degrees = value
          }
        />
      </label>
      <button on.click={on.close()}>"Close"</button>
    </div>
  </dialog.Dialog>
}

fn example() -> List<Flight> {
  lap = journey.wing.courtyards[0].lap()
  lap + lap + lap
}

view Model(route: List<Flight>, degrees: F64) {
  live blocks = solid.build(route)
  live frame = masonry.around(@blocks.map(it => it.point(degrees)), above: 240, below: 240)
  live feet = @blocks[@blocks.size - 1].point(degrees)

  <svg
    class="model weather-{journey.weather.name}"
    viewBox={@frame.view_box()}
    role="img"
    aria-label="The stairs as they would really have to be built"
  >
    <Stones shapes={solid.draw(@blocks, degrees)}/>
    <g class="climber" transform="translate({@feet.x} {@feet.y})"><Figure/></g>
  </svg>
}
