// What the residents say to the visitor: by letter, at the door, and when she finds her host.
import icons { Icon }
import widgets/dialog
import ./arriving
import ./calls { Call, Errand }
import ./guest_book { GuestBookButton }
import ./journey
import ./plans
import ./residents { Portrait }
import ./rooms { how_far, room_at, room_name }
import ./stairs { Place }
import ./steering { steer }
import ./try_buttons { TryAgain, TryButtons }
import ./trying
import ./walking
import ./words { signed }

pub view Invitation(errand: Errand) {
  var shows_hint = false
  live room = room_at(journey.wing, errand.room)
  live number = errand.number + 1

  place = errand.room

  <section class="invitation" aria-label="Invitation">
    <span class="eyebrow">
      if journey.is_trying {
        "Trying invitation {@number} again"
      } else {
        "Invitation {@number}"
        if @number <= journey.wing.tour.size { " of {journey.wing.tour.size}" }
      }
    </span>
    <div class="speaker">
      <Portrait room={place}/>
      <p class="request">
        "{@room.resident} expects you in the "
        <b>{@room.tower}</b>
        " at altitude "
        <b class="height">{signed(place.altitude)}</b> "."
      </p>
    </div>
    <p class="gap">"That's {how_far(place.altitude - journey.altitude)}."</p>
    <div class="progress">
      <p class="count">
        "{errand.flights.with_noun("flight", "flights")} taken, {errand.fewest} for a star"
      </p>
      <GuestBookButton/>
    </div>
    <div class="row">
      <button
        class="small"
        disabled={walking.bound_for == place.landing or trying.is_shown}
        on.click={_ = steer(:go_on_to(place.landing))}
      >
        <Icon name={icons.door_open}/>"Go to the door"
      </button>
      <button
        class="small ghost"
        disabled={trying.is_shown}
        aria-expanded={@shows_hint and not trying.is_shown}
        on.click={@shows_hint = not @shows_hint}
      >
        <Icon name={icons.signpost}/>"Ask the way"
      </button>
    </div>
    if journey.is_trying { <TryButtons number={errand.number}/> }
    if trying.is_shown {
      <p class="watching" role="status">
        "This is only for watching, and earns nothing. Start again to walk it yourself."
      </p>
    } else if @shows_hint {
      <p class="hint">{rooms.directions(journey.wing, walking.walk_at_end.place(), place)}</p>
    }
  </section>
}

// The resident of the room whose door she has stopped at.
pub view Doorstep(place: Place, children: view()) {
  room = room_at(journey.wing, place)
  wanted = journey.errand.room

  <div class="doorstep speaker">
    <Portrait room={place}/>
    <div>
      <span class="eyebrow">"{room.resident} · {room_name(journey.wing, place)}"</span>
      <p class="remark">"“{room.remark}”"</p>
      if wanted.landing == place.landing and wanted != place {
        <p class="gap">
          "Right door, wrong height. Your host is {how_far(wanted.altitude - place.altitude)}."
        </p>
      }
    </div>
    children()
  </div>
}

pub view Welcome(call: Call) {
  room = room_at(journey.wing, call.room)
  flights = call.flights.with_noun("flight", "flights")
  number = if journey.is_trying { journey.errand.number } else { journey.visit.calls.size - 1 }

  <dialog.Dialog
    aria-label="You have arrived"
    on.close={
      if journey.is_trying { try_buttons.leave_from_welcome() } else { arriving.close_welcome() }
    }
  >
    <div class="welcome">
      <Portrait room={call.room}/>
      <span class="eyebrow">"{room.tower}, altitude {signed(call.room.altitude)}"</span>
      <h2>"You found {room.resident}"</h2>
      <p class="remark">"“{room.remark}”"</p>
      <p class="score">
        if call.is_shortest() {
          "★ You took {flights}, and there's no shorter way."
        } else {
          "You took {flights}. The shortest way takes {call.fewest}."
        }
      </p>
      <Farewell>
        if not call.is_shortest() { <TryAgain number={number}/> }
      </Farewell>
    </div>
  </dialog.Dialog>
}

view Farewell(children: view()) {
  calls = journey.visit.calls

  if journey.is_trying or calls.size != journey.wing.tour.size {
    <div class="row">
      if journey.is_trying {
        <button class="primary" on.click={try_buttons.leave_from_welcome()}>
          "Back to my walk"
        </button>
      } else {
        <button class="primary" on.click={arriving.close_welcome()}>
          "Open the next invitation"
        </button>
      }
      children()
    </div>
    return
  }

  next = plans.after(journey.wing)

  <div class="hosts">
    for i, call in calls key i { <Portrait room={call.room}/> }
  </div>
  <p class="summary">
    "You've toured {journey.wing.name}, and found {journey.visit.stars()} of {calls.size} shortest ways. "
    "The invitations go on for as long as the stairs do."
  </p>
  <button class="primary" on.click={journey.enter(next.name)}>"On to {next.name}"</button>
  <div class="row">
    <button class="ghost" on.click={arriving.close_welcome()}>"Stay in this wing"</button>
    children()
  </div>
}
