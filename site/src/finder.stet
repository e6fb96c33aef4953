// Picking a room of her own, and what the notebook says while she seeks it.
import icons { Icon }
import widgets/dialog
import ./journey
import ./own_room
import ./presses
import ./rooms { how_far, room_name }
import ./seeking { Refusal }
import ./stairs { Place }
import ./trying
import ./walking
import ./words { signed }

const allowed = "from {signed(-seeking.furthest)} to {signed(seeking.furthest)}"

fn why_not(refusal: Refusal) -> Text {
  match refusal {
    :blank => "Type an altitude, such as 40 or -40."
    :not_whole => "The altitude has to be a whole number {allowed}."
    :too_far => "That's too far. The altitude has to be {allowed}."
    :already_there => "You're standing at that room already."
    :out_of_reach(room) => {
      others = seeking.nearest_heights(journey.wing, room).map(it => signed(it))
      "This wing's stairs never reach {room_name(journey.wing, room)}. Try {others.join(" or ")}."
    }
  }
}

pub view FindButton() {
  var is_open = false

  <button id="find-a-room" class="small find" on.click={@is_open = true}>
    <Icon name={icons.search}/>"Find a room"
  </button>
  if @is_open { <Form on.close={@is_open = false}/> }
}

// On a phone its words may be out of sight, and a screen reader wouldn't say them.
action focus_her_room() {
  restart if running

  await next_draw()
  Window.focus("seeking")
}

view Form(on.close) {
  var tower_name = journey.wing.towers[0].name
  var altitude = ""
  var problem = ""

  fn submit() {
    tower = journey.wing.towers.first_where(it => it.name == @tower_name)
      else panic("the form lists this wing's towers")
    own_room.seek(tower, @altitude) catch refusal {
      @problem = why_not(refusal)
      return
    }

    focus_her_room()
    on.close()
  }

  <dialog.Dialog aria-label="A room of your own" class="finder" on.close={on.close()}>
    <h2>"Find a room"</h2>
    <form on.submit={submit()} on.input={@problem = ""}>
      <div class="fields">
        <label>
          "Tower"
          <select value={edit @tower_name}>
            for tower in journey.wing.towers { <option value={tower.name}>{tower.name}</option> }
          </select>
        </label>
        <label>
          "Altitude"
          // It doesn't ask for a phone's number pad, since some of those have no minus sign.
          <input value={edit @altitude} autocomplete="off" aria-describedby="altitude-rule"/>
        </label>
      </div>
      <p id="altitude-rule" class="rule" aria-live="polite">
        if @problem.is_empty() {
          "The altitude can be any whole number {allowed}."
        } else {
          <span class="problem">{@problem}</span>
        }
      </p>
      <footer>
        <button type="button" on.click={on.close()}>"Cancel"</button>
        <button class="primary" on.click={presses.note_closing_panel(event, [".finder"])}>
          "Seek it"
        </button>
      </footer>
    </form>
  </dialog.Dialog>
}

pub view Seeking(room: Place) {
  var shows_directions = false
  live is_open = @shows_directions and not trying.is_shown

  <div id="seeking" tabindex="-1" class="seeking" role="group" aria-label="Your own room">
    <p class="words">
      <b>"Seeking {room_name(journey.wing, room)}"</b>
      <span>{how_far(room.altitude - journey.altitude)}</span>
    </p>
    <div class="buttons">
      <button
        class="small ghost"
        disabled={trying.is_shown}
        aria-expanded={@is_open}
        on.click={@shows_directions = not @shows_directions}
      >
        "Directions"
      </button>
      <button class="small ghost" on.click={forget()}>"Forget it"</button>
    </div>
    if @is_open { <p class="directions">{directions(room)}</p> }
  </div>
}

fn directions(room: Place) -> Text {
  // A try or another tab can put her there without a flight of this tab's.
  if not walking.is_walking and journey.walk.place() == room {
    return "You're at its door, but you have to walk there to find it. Step away and come back."
  }

  rooms.directions_to_her_own(journey.wing, walking.walk_at_end.place(), room)
}

// The button that had the focus goes with the room.
fn forget() {
  own_room.forget()
  Window.focus("find-a-room")
}
