// The notebook's map: each tower as the endless column that it really is.
import icons { Icon }
import ./chart_layout {
  ceiling, column, fitted_width, heading_height, level, mark_margin, towers_left, widest_height,
}
import ./chart_scrolling { Edge }
import ./climate { layer, layer_height }
import ./journey
import ./marks { Mark, marks_for }
import ./own_room
import ./rooms { room_at, room_name }
import ./words { signed }

// A height stands this much further off, to clear the blue ring.
const ring_margin = 4

pub view Chart() {
  live reached = journey.visit.findings.reached
  live invited = journey.errand.room
  live marks =
    marks_for(journey.visit.findings.rooms, journey.visit.calls, own_room.sought, @invited)

  (width, top, bottom) = (chart_layout.width, chart_layout.top, chart_layout.bottom)

  <div id="chart" class="chart" role="group" aria-label="Map of the rooms">
    <div class="top">
      <svg class="heading" viewBox="0 0 {width} {heading_height}">
        for tower in journey.wing.towers {
          <text class="tower" x={column(tower.landing)} y={heading_height - 6}>{tower.name}</text>
        }
      </svg>
      <Beyond edge={:top}/>
    </div>
    <svg class="heights" viewBox="0 {top} {width} {bottom - top}">
      for number in chart_layout.lowest_layer..=chart_layout.highest_layer {
        <Layer number={number} is_seen={layer(@reached.0) <= number <= layer(@reached.1)}/>
      }
      for tower in journey.wing.towers {
        <path class="shaft" d="M{column(tower.landing)} {top}V{bottom}"/>
      }
      <path
        class="you"
        d="M0 -4l6 4l-6 4zM{towers_left} 0H{width}"
        transform="translate(0 {level(journey.altitude)})"
      />
      for mark in @marks { <RoomMark mark={mark}/> }
    </svg>
    <div class="bottom">
      <Beyond edge={:bottom}/>
    </div>
  </div>
  <p class="aside key">
    <span>"● room found"</span>
    <span class="gold">"● host met"</span>
    <span class="gold">"★ shortest way"</span>
    <span class="red">"○ invited"</span>
    if own_room.sought is not none { <span class="blue">"○ sought"</span> }
  </p>
}

// This names the invited room, while it's scrolled out of sight beyond this edge.
view Beyond(edge: Edge) {
  if chart_scrolling.hiding_edge != edge { return }
  <p class="beyond">
    <Icon name={if edge == :top { icons.arrow_up } else { icons.arrow_down }}/>
    {room_name(journey.wing, journey.errand.room)}
  </p>
}

view Layer(number: Int, is_seen: Bool) {
  middle = number * layer_height
  weather = climate.weather_at(middle)

  <g class="layer weather-{weather.name}" class.seen={is_seen}>
    <rect
      y={ceiling(number)}
      width={chart_layout.width}
      height={layer_height * chart_layout.step_height - 1}
    />
    <Height altitude={middle} class="scale" x={widest_height + 3} y={level(middle) + 4}/>
    if is_seen {
      <text class="label" x="35" y={level(middle) + 4}>{weather.label}</text>
    }
  </g>
}

view RoomMark(mark: Mark) {
  place = mark.place

  <g
    class="mark"
    class.met={mark.is_met}
    class.invited={mark.reason == :invited}
    class.sought={mark.is_sought}
    transform="translate({column(place.landing)} {level(place.altitude)})"
    role="img"
    tabindex="0"
    aria-label={room_name(journey.wing, place)}
    data-tip={tip(mark)}
  >
    match mark.shape() {
      :star => <path
        class="star"
        d="M0 -8l2.3 5l5.4 .6l-4 3.7l1.1 5.4l-4.8 -2.8l-4.8 2.8l1.1 -5.4l-4 -3.7l5.4 -.6z"
      />
      :dot => <circle r="4"/>
      :nothing => {}
    }
    if mark.is_sought { <circle class="ring" r="9.5"/> }
    <HeightBeside mark={mark}/>
  </g>
}

// Who lives in a room of her own is for her to find out.
fn tip(mark: Mark) -> Text {
  if mark.is_known { room_at(journey.wing, mark.place).resident } else { "Not found yet" }
}

// Rooms that are one step apart have their heights on opposite sides, so both can be read.
view HeightBeside(mark: Mark) {
  is_odd = mark.place.altitude % 2 != 0
  margin = if mark.is_sought { mark_margin + ring_margin } else { mark_margin }

  <Height
    altitude={mark.place.altitude}
    x={if is_odd { -margin } else { margin }}
    y="4"
    text-anchor={if is_odd { "end" } else { "start" }}
  />
}

view Height(altitude: Int, ...text) {
  label = signed(altitude)

  <text textLength={fitted_width(label)} lengthAdjust="spacingAndGlyphs" ...>{label}</text>
}
