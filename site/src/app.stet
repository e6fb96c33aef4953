import icons { Icon }
import widgets/dialog
import widgets/toasts
import widgets/tooltips
import ./altimeter { Altimeter }
import ./arriving
import ./controls { Controls }
import ./guest_book { GuestBook }
import ./journey
import ./letters { Welcome }
import ./notebook { Notebook }
import ./presses
import ./scene { Scene }
import ./screen { BrowserLayout, Layout }
import ./side_view { SideView }
import ./sky { Drift, Sky }
import ./speech { Speech }

with Layout = BrowserLayout {}

var shows_side_view = false

view Page() {
  <main
    class="light"
    class.tall={screen.is_tall}
    on.keydown={controls.press_key(event)}
    on.pointerdown={presses.look_for_double(event)}
  >
    <div id="stage" tabindex="-1" class="stage weather-{journey.weather.name}">
      <Sky air={journey.weather.air}/>
      <Scene key={journey.wing.name}/>
      if journey.weather.air != :stars { <Drift air={journey.weather.air}/> }
      <button class="small give-away" on.click={@shows_side_view = true}>
        <Icon name={icons.rotate_3d}/>"See it from the side"
      </button>
      <div class="instruments"><Altimeter/><Controls/></div>
      <Speech/>
    </div>
    <Notebook/>
    if @shows_side_view { <SideView on.close={@shows_side_view = false}/> }
    <GuestBook/>
    if arriving.call is some(call) { <Welcome call={call}/> }
    <dialog.ConfirmDialog/>
    <toasts.ToastList/>
    <tooltips.Tooltips/>
  </main>
}
