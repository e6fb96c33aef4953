// The drawing, which can be panned, zoomed and pointed at.
import page
import extra/gestures { Motion, Placement }
import extra/zoomable/buttons
import ./building { Building }
import ./journey
import ./masonry
import ./presses
import ./residents { Resident }
import ./screen { Layout }
import ./shapes
import ./signs { CourtyardSign, TowerSign }
import ./stairs { Landing }
import ./steering { steer }
import ./treads { floor_of }
import ./trying
import ./viewing { Sight, closest_scale }
import ./visitor { Track, Visitor }
import ./walking

var camera = Placement {}
live frame = masonry.frame(journey.wing)

task show_each_wing_whole {
  restart on journey.wing.name

  @camera = Placement {}
}

fn move_camera(motion: Motion) {
  @camera.follow(motion, min_scale: 1.0, max_scale: closest_scale)
  @camera = viewing.kept_in_sight(@camera, @frame)
}

// Pans by this many tenths of the frame.
pub fn look(right: Int, down: Int) {
  (dx, dy) = (F64(-right * @frame.width) / 10.0, F64(-down * @frame.height) / 10.0)
  move_camera(Motion { x: 0.0, y: 0.0, dx, dy })
}

pub view Scene() {
  var pointers = gestures.Pointers.new()
  var hovered: Landing? = none
  var box: page.Rect? = none
  live sight = match @box {
    some(box) => viewing.sight(@frame, box.width, box.height) else Sight { frame: @frame }
    none => Sight { frame: @frame }
  }

  fn drag(motion: Motion, event: PointerEvent) {
    @hovered = none
    move_camera(viewing.in_frame(motion, @frame, event.width, event.height) else return)
  }

  // The buttons zoom about the visitor, so that she stays in sight.
  fn zoom(scale: F64) {
    (x, y) = walking.feet
    move_camera(Motion {
      x: @camera.x + x * @camera.scale,
      y: @camera.y + y * @camera.scale,
      scale,
    })

    if @camera.scale <= 1.0 { @camera = Placement {} }
  }

  fn landing_under(event: PointerEvent) -> Landing? {
    if trying.is_shown { return none }
    at = try viewing.in_frame(Motion { x: event.x, y: event.y }, @frame, event.width, event.height)
    (x, y) = @camera.point_under(at.x, at.y)
    viewing.landing_at(journey.wing, x, y)
  }

  fn move_pointer(event: PointerEvent) {
    if @pointers.move(event) is some(motion) {
      drag(motion, event)
    } else if not event.touch {
      @hovered = landing_under(event)
    }
  }

  fn lift_pointer(event: PointerEvent) {
    @hovered = none
    if @pointers.lift(event) and landing_under(event) is some(landing) {
      _ = steer(:go_to(landing))
    }
  }

  fn showing_visitor() -> Placement {
    var placement = viewing.showing(@camera, @frame, walking.feet)
    drawing = page.rect(".drawing") else panic("the scene has a drawing")
    for selector in [".instruments", ".doorstep"] {
      panel = page.rect(selector) else continue
      placement = viewing.clear_of(placement, @frame, walking.feet, panel, drawing)
    }

    placement
  }

  // The camera trails her, so it goes on until it has caught up. A try moves her without a walk.
  task follow_visitor {
    restart on if walking.is_walking { none } else { some(journey.walk.landing) }

    loop {
      _ = await Window.next_frame()
      is_held = @pointers.count() > 0 or @camera == Placement {}
      wanted = if is_held { @camera } else { showing_visitor() }
      (across, down) = (wanted.x - @camera.x, wanted.y - @camera.y)
      if across.hypot(down) < 5.0 and not walking.is_walking { return }
      @camera.x += across / 3.0
      @camera.y += down / 3.0
    }
  }

  task measure_drawing {
    if Layout.can_be_measured() { await page.watch_rect(".drawing", rect => @box = rect) }
  }

  <svg
    class="drawing"
    class.pointing={@hovered is not none}
    viewBox={@frame.view_box()}
    role="img"
    aria-label="A drawing of {journey.wing.name}"
    on.pointerdown={
      if event.button == 0 and not presses.drawing_ignores(event) { @pointers.press(event) }
    }
    on.pointermove={move_pointer(event)}
    on.pointerup={lift_pointer(event)}
    on.pointercancel={@pointers.cancel(event)}
    on.pointerleave={@hovered = none}
    on.wheel.prevent={drag(gestures.wheel(event, always_zooms: true), event)}
  >
    <g
      class="camera"
      transform="translate({@camera.x.to_fixed(0)} {@camera.y.to_fixed(0)}) scale({@camera.scale.to_fixed(3)})"
    >
      <Contents hovered={@hovered} sight={@sight}/>
    </g>
  </svg>
  <buttons.Buttons
    can_zoom_in={@camera.scale < closest_scale}
    can_zoom_out={@camera != Placement {}}
    on.zoom={zoom(value)}
  />
}

view Contents(hovered: Landing?, sight: Sight) {
  <Building wing={journey.wing}/>
  if hovered is some(landing) {
    <path class="chosen" d={shapes.top(:floor, floor_of(landing)).path}/>
  }
  <Track class="thread" route={journey.walk.thread}/>
  <Track class="planned" route={hovered.map(it => walking.route_to(it)) else walking.ahead}/>
  for courtyard in journey.wing.courtyards { <CourtyardSign courtyard={courtyard} sight={sight}/> }
  for tower in journey.wing.towers {
    <TowerSign tower={tower} sight={sight}/>
    <Resident tower={tower} folk={journey.weather.folk}/>
  }
  <Visitor/>
}
