import icons { Icon }
import widgets/dialog
import widgets/shortcuts
import widgets/toasts
import widgets/tooltips
import ./altimeter { Altimeter }
import ./controls { Controls }
import ./help { FirstTip }
import ./journey
import ./letters { Doorstep, Welcome }
import ./notebook { Notebook }
import ./scene { Scene }
import ./screen
import ./side_view { SideView }
import ./sky { Drift, Sky }

var listener = shortcuts.Listener()
var shows_side_view = false

fn press(event: KeyEvent) {
  order = @listener.press(event, controls.commands) else return

  // A key that's held repeats faster than she walks, and mustn't pile up flights.
  if not (event.repeat and journey.is_walking) { controls.obey(order) }
}

view Page() {
  <main class="light" class.tall={screen.is_tall} on.keydown={press(event)}>
    <div id="stage" tabindex="-1" class="stage weather-{journey.weather.name}">
      <Sky air={journey.weather.air}/>
      <Scene key={journey.wing.name}/>
      if journey.weather.air != :stars { <Drift air={journey.weather.air}/> }
      <button class="small give-away" on.click={@shows_side_view = true}>
        <Icon name={icons.rotate_3d}/>"See it from the side"
      </button>
      <div class="instruments"><Altimeter/><Controls/></div>
      <div class="speech" aria-live="polite">
        if journey.walk_at_end.history.is_empty() { <FirstTip/> }
        if journey.is_at_a_door { <Doorstep place={journey.walk.place()}/> }
      </div>
    </div>
    <Notebook/>
    if @shows_side_view { <SideView on.close={@shows_side_view = false}/> }
    if journey.call is some(call) { <Welcome call={call}/> }
    <dialog.ConfirmDialog/>
    <toasts.ToastList/>
    <tooltips.Tooltips/>
  </main>
}
