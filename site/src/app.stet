import widgets/dialog
import widgets/shortcuts
import widgets/toasts
import widgets/tooltips
import ./altimeter { Altimeter }
import ./controls { Controls }
import ./journey
import ./letters { Doorstep, Welcome }
import ./notebook { Notebook }
import ./scene { Scene }
import ./sky { Drift, Sky }

var listener = shortcuts.Listener()

fn press(event: KeyEvent) {
  order = @listener.press(event, controls.commands) else return

  // A key that's held repeats faster than she walks, and mustn't pile up flights.
  if not (event.repeat and journey.is_walking) { controls.obey(order) }
}

view Page() {
  <main class="light" on.keydown={press(event)}>
    <div id="stage" tabindex="-1" class="stage weather-{journey.weather.name}">
      <Sky air={journey.weather.air}/>
      <Scene key={journey.wing.name}/>
      if journey.weather.air != :stars { <Drift air={journey.weather.air}/> }
      <div class="corner top-left"><Altimeter/></div>
      <div class="corner bottom-left"><Controls/></div>
      <div class="corner speech" aria-live="polite">
        if journey.is_at_a_door { <Doorstep place={journey.walk.place()}/> }
      </div>
    </div>
    <Notebook/>
    if journey.call is some(call) { <Welcome call={call}/> }
    <dialog.ConfirmDialog/>
    <toasts.ToastList/>
    <tooltips.Tooltips/>
  </main>
}
