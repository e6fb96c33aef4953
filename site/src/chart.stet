// The notebook's map: each tower as the endless column that it really is.
import icons { Icon }
import page
import ./climate { layer, layer_height }
import ./journey
import ./own_room
import ./rooms { room_at, room_name }
import ./screen
import ./shapes
import ./stairs { Landing, Place }
import ./walking
import ./words { signed }

const heading_height = 18

// The weather is named to the left of this, and the towers stand to its right.
const towers_left = 112

// No height is written wider than this, and the outer towers have room for one on their outer side.
const widest_height = 26
const mark_margin = 9
const tower_reach = mark_margin + widest_height + 2

// More than three towers need a wider map. Even then two neighbors' heights share the gap between
// them, so the floors are drawn far enough apart for one to be read above the other.
live gaps = journey.wing.towers.size - 1
live width = if @gaps > 2 { towers_left + 2 * tower_reach + 54 * @gaps } else { 330 }
live step_height = if @gaps > 2 { 9 } else { 7 }

fn level(altitude: Int) -> Int { -altitude * @step_height }

fn column(door: Landing) -> Int {
  (first, last) = (towers_left + tower_reach, @width - tower_reach)
  first + (last - first) * journey.wing.tower_number(door) / @gaps
}

fn ceiling(number: Int) -> Int {
  level(number * layer_height) - layer_height * @step_height / 2
}

// This scrolls only the map's own box, and so does nothing where the map is laid out in full.
fn center_her_line() {
  box = page.rect("#chart") else return
  heights = page.rect("#chart .heights") else return
  line = page.rect("#chart .you") else return
  Window.scroll("chart", 0, shapes.rounded(line.y - heights.y - box.height / 2.0) + heading_height)
}

type Edge = top | bottom

// The edge of the map's box that the invited room is beyond. The towers' names cover its top.
fn edge_hiding_room() -> Edge? {
  (box, names) = (try page.rect("#chart"), try page.rect("#chart .heading"))
  ring = try page.rect("#chart .invited circle")
  middle = ring.y + ring.height / 2.0
  if middle < names.y + names.height { return :top }
  if middle > box.y + box.height { return :bottom }
  none
}

pub view Chart() {
  var hiding: Edge? = none
  live reached = journey.visit.findings.reached
  live wanted = journey.errand.room

  // A way that she's shown can go beyond what she has reached, and her line has to stay on the map.
  live walked = journey.walk.range()
  live sought = own_room.sought else @wanted
  live ringed = (min(@wanted.altitude, @sought.altitude), max(@wanted.altitude, @sought.altitude))
  live lowest = layer(min(min(@reached.0, @walked.0), @ringed.0)) - 1
  live highest = layer(max(max(@reached.1, @walked.1), @ringed.1)) + 1
  live top = ceiling(@highest)
  live bottom = ceiling(@lowest - 1)

  // While she stands still, the map can be scrolled away from her.
  task follow_visitor {
    run while screen.is_tall
    restart on journey.altitude, walking.is_walking, journey.wing.name, @top

    await next_draw()
    await page.watch_rect("#chart", _ => center_her_line())
  }

  // Only in a tall window does the box scroll.
  task watch_invited_room {
    restart on screen.is_tall, @wanted

    @hiding = none
    if not screen.is_tall { return }
    await next_draw()
    await race(
      () => await page.watch_rect("#chart .invited circle", _ => @hiding = edge_hiding_room()),
      () => await page.watch_rect("#chart", _ => @hiding = edge_hiding_room()),
    )
  }

  <div id="chart" class="chart" role="group" aria-label="Map of the rooms">
    <div class="top">
      <svg class="heading" viewBox="0 0 {@width} {heading_height}">
        for tower in journey.wing.towers {
          <text class="tower" x={column(tower.landing)} y={heading_height - 6}>{tower.name}</text>
        }
      </svg>
      if @hiding == :top { <Beyond edge={:top} place={@wanted}/> }
    </div>
    <svg class="heights" viewBox="0 {@top} {@width} {@bottom - @top}">
      for number in @lowest..=@highest {
        <Layer number={number} is_seen={layer(@reached.0) <= number <= layer(@reached.1)}/>
      }
      for tower in journey.wing.towers {
        <path class="shaft" d="M{column(tower.landing)} {@top}V{@bottom}"/>
      }
      <path
        class="you"
        d="M0 -4l6 4l-6 4zM{towers_left} 0H{@width}"
        transform="translate(0 {level(journey.altitude)})"
      />
      for place in journey.visit.findings.rooms key (column(place.landing), place.altitude) {
        if place != @wanted and place != own_room.sought { <Mark place={place}/> }
      }
      if own_room.sought is some(place) and place != @wanted { <Mark place={place}/> }
      <Mark place={@wanted}/>
    </svg>
    <div class="bottom">
      if @hiding == :bottom { <Beyond edge={:bottom} place={@wanted}/> }
    </div>
  </div>
  <p class="aside key">
    <span>"● room found"</span>
    <span class="gold">"● host met"</span>
    <span class="gold">"★ shortest way"</span>
    <span class="red">"○ invited"</span>
    if own_room.sought is not none { <span class="blue">"○ sought"</span> }
  </p>
}

view Beyond(edge: Edge, place: Place) {
  <p class="beyond">
    <Icon name={if edge == :top { icons.arrow_up } else { icons.arrow_down }}/>
    {room_name(journey.wing, place)}
  </p>
}

// A height of three digits or more is fitted to a width of our own, so it's whole in any typeface.
view Height(altitude: Int, ...text) {
  label = signed(altitude)
  length = label.char_count()

  <text
    textLength={if length > 3 { min(23 * length / 4, widest_height) } else { none }}
    lengthAdjust="spacingAndGlyphs"
    ...
  >
    {label}
  </text>
}

view Layer(number: Int, is_seen: Bool) {
  middle = number * layer_height
  weather = climate.weather_at(middle)

  <g class="layer weather-{weather.name}" class.seen={is_seen}>
    <rect y={ceiling(number)} width={@width} height={layer_height * @step_height - 1}/>
    <Height altitude={middle} class="scale" x={widest_height + 3} y={level(middle) + 4}/>
    if is_seen {
      <text class="label" x="35" y={level(middle) + 4}>{weather.label}</text>
    }
  </g>
}

view Mark(place: Place) {
  room = room_at(journey.wing, place)
  calls = journey.visit.calls.filter(it => it.room == place)
  is_invited = place == journey.errand.room
  is_sought = place == own_room.sought

  // Who lives in a room of her own is for her to find out.
  is_known = not is_sought or is_invited or journey.visit.findings.rooms.has(place)

  // Rooms that are one step apart have their heights on opposite sides, so both can be read.
  is_odd = place.altitude % 2 != 0
  margin = if is_sought { mark_margin + 4 } else { mark_margin }

  <g
    class="mark"
    class.met={not calls.is_empty()}
    class.invited={is_invited}
    class.sought={is_sought}
    transform="translate({column(place.landing)} {level(place.altitude)})"
    role="img"
    tabindex="0"
    aria-label={room_name(journey.wing, place)}
    data-tip={if is_known { room.resident } else { "Not found yet" }}
  >
    if not is_invited and calls.any(it => it.has_star()) {
      <path
        class="star"
        d="M0 -8l2.3 5l5.4 .6l-4 3.7l1.1 5.4l-4.8 -2.8l-4.8 2.8l1.1 -5.4l-4 -3.7l5.4 -.6z"
      />
    } else if is_known {
      <circle r="4"/>
    }
    if is_sought { <circle class="ring" r="9.5"/> }
    <Height
      altitude={place.altitude}
      x={if is_odd { -margin } else { margin }}
      y="4"
      text-anchor={if is_odd { "end" } else { "start" }}
    />
  </g>
}
