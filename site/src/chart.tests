import random
import test_tabs { BoundingBox, BrowserTab, css, role, wait }
import ./diary
import ./helpers {
  NoLayout, change_wing, is_within, let_her_arrive, open_page, open_window, resume, seek,
  shortest_way, shortest_ways, try_again, walk, wander,
}
import ./invitations
import ./plans { wings }
import ./rooms { room_at }
import ./screen { Layout }
import ./stairs { Place, retraced, total_rise }
import ./wing { Wing }
import ./words { signed }

with test_tabs

fn expect_all_in_sight(tab: BrowserTab) {
  window = tab.bounding_box(css("main"))
  line = tab.bounding_box(css(".you"))
  expect is_within(line, window) and is_within(line, tab.bounding_box(css(".chart")))
  for name in tab.bounding_boxes(css(".chart .tower")) {
    expect is_within(name, window) and name.y + name.height <= line.y
  }

  for part in tab.bounding_boxes(css(".invitation, ul:has(.circuit)")) {
    expect is_within(part, window)
  }
}

test "her line stays in sight through four invitations in The Three Bells, and five more laps" {
  set_time_limit(960s)
  tab = open_window(:mouse, 1400, 900)
  resume(tab, "The Three Bells", "")
  for trail in ["WWNEENESWNE", "WSWNESWNESENWSENWSWW", "EENWSEENWW", "ESWNESWNESWNEE"] {
    walk(tab, trail)
    tab.click("Open the next invitation")
    expect_all_in_sight(tab)
  }

  expect tab.texts(css(".altitude, .chart .tower")) == ["−30", "Foundry", "Rope Loft", "Carillon"]
  for _ in 0..5 {
    list = tab.bounding_box(css("ul:has(.circuit)"))
    expect tab.bounding_boxes(css(".circuit button")).all(it => is_within(it, list))
    tab.click("−10: counterclockwise round Tenor Court")
    wait(1s)
    expect tab.is_enabled("Stop")
    expect_all_in_sight(tab)
    let_her_arrive(tab)
    expect_all_in_sight(tab)
  }

  expect tab.texts(css(".altitude")) == ["−80"]
}

test "in every wing and tall window, her line is in sight whatever is pressed" {
  set_time_limit(240s)
  number = each(0..wings.size)
  var rng = random.new(number)
  tab = open_window(:mouse, 1400, 900)
  resume(tab, wings[number].name, wander(wings[number], 1500, number))
  for _ in 0..14 {
    expect_all_in_sight(tab)
    match rng.below(4) {
      0 => tab.click("Ask the way")
      1 => tab.resize(832 + rng.below(1000), [900, 900, 1300][rng.below(3)])
      else => {
        // However far the map has been scrolled, it finds her again when she moves.
        tab.scroll_by(css(".chart"), 0.0, F64(rng.below(2000) - 1000))
        buttons = tab.count(css(".circuit:has(button)"))
        row = ".circuit:nth-child({1 + rng.below(buttons)} of :has(button))"
        tab.click(css("{row} button:nth-of-type({1 + rng.below(2)})"))
        let_her_arrive(tab)
        if tab.count(css(".welcome")) > 0 { tab.press("escape") }
      }
    }
  }
}

test "both ends of the map and of the circuits can be scrolled to, and the rest stays put" {
  set_time_limit(120s)
  tab = open_window(:mouse, 1400, 900)
  resume(tab, wings[3].name, wander(wings[3], 3000, 0))
  tab.click("Ask the way")
  fixed = css(".invitation, .chart .tower")
  before = tab.bounding_boxes(fixed)
  for (frame, part) in [(".chart", ".layer .scale"), ("ul:has(.circuit)", ".circuit strong")] {
    for way in [-1.0, 1.0] {
      tab.scroll_by(css(frame), 0.0, way * 100_000.0)
      wait(1s)
      furthest = tab.bounding_boxes(css(part)).max_by(it => way * it.y) else panic("it has parts")
      expect is_within(furthest, tab.bounding_box(css(frame)))
      expect is_within(furthest, tab.bounding_box(css("main")))
      expect tab.bounding_boxes(fixed) == before
    }
  }
}

test "the news of a circuit doesn't cover the map" {
  set_time_limit(120s)
  tab = open_window(:mouse, 1400, 900)
  walk(tab, "NWNES")
  expect not tab.bounding_box(css(".toast")).overlaps(tab.bounding_box(css(".notebook")))
}

test "in a small window, walking doesn't scroll the page to the map" {
  (across, down) = each((390, 800), (1400, 600))
  tab = open_window(:mouse, across, down)
  resume(tab, wings[0].name, "N" + "NESW".repeat(20))
  before = tab.bounding_box(css("h1"))
  walk(tab, "N")
  expect before.y > 0.0 and tab.bounding_box(css("h1")) == before
}

test "a room where she has earned a star has the red ring when it invites her again" {
  tab = open_page()
  resume(tab, wings[1].name, shortest_ways(wings[1], 12).join(""))
  expect tab.texts(css(".wanted")) == ["Dovecote −24"]
  expect tab.count(css(".mark.invited circle")) == 1
}

test "through 24 invitations, each host's room has the mark that the map's key gives it"
    with Layout = NoLayout {} {
  set_time_limit(480s)
  wing = wings[each(0, 1)]
  rooms = List.filled_by(25, number => invitations.nth(wing, number).room)
  var trail = "", starred = List<Place>()
  tab = open_page()
  for number, way in shortest_ways(wing, 24) {
    // Every fifth call begins with a step there and back, and so earns no star.
    if number % 5 == 0 {
      first = diary.read_route(wing, trail + way)[trail.size]
      trail += diary.spell([first, first.reversed()])
    } else {
      starred.push(rooms[number])
    }

    trail += way
    resume(tab, wing.name, trail)
    for room in rooms[..number + 2] {
      shape = if room == rooms[number + 1] {
        ".invited circle"
      } else if starred.has(room) {
        ".met:not(.invited) .star"
      } else {
        ".met:not(.invited) circle"
      }

      label = "{room_at(wing, room).tower} {signed(room.altitude)}"
      expect tab.count(css("[aria-label='{label}']{shape}")) == 1
    }
  }
}

test "the keyboard can find out who lives in a room on the map" {
  tab = open_page()
  resume(tab, wings[0].name, "NWNES")
  tab.press_in("−7: counterclockwise round Fig Court", "tab")
  expect tab.is_focused("Find a room")
  tab.press("tab")
  wait(1s)
  expect tab.texts(role(:tooltip)) == ["Lionel the hare"]
}

// The words at the edge of the map's box, after the name of that edge.
fn at_edge(tab: BrowserTab) -> Text {
  wait(500ms)
  words = tab.texts(css(".beyond")).first() else return ""
  (label, box) = (tab.bounding_box(css(".beyond")), tab.bounding_box(css(".chart")))
  expect is_within(label, box) and not label.overlaps(tab.bounding_box(css(".chart .heading")))
  if label.y < box.y + 25.0 { return "top: {words}" }
  expect label.y + label.height > box.y + box.height - 5.0
  "bottom: {words}"
}

test "the invited room is named at the map's top edge, until it's scrolled to" {
  set_time_limit(240s)
  tab = open_window(:mouse, 1400, 900)
  expect at_edge(tab) == ""
  walk(tab, "N" + "NESW".repeat(10))
  expect tab.texts(css(".altitude")) == ["−47"] and at_edge(tab) == "top: Tea House +14"
  tab.scroll_by(css(".chart"), 0.0, -1000.0)
  expect at_edge(tab) == ""

  // The ring is now just behind the towers' names.
  (ring, box) = (tab.bounding_box(css(".invited circle")), tab.bounding_box(css(".chart")))
  tab.scroll_by(css(".chart"), 0.0, ring.y - box.y)
  expect at_edge(tab) == "top: Tea House +14"
}

test "the words at the map's edge follow the window, the wing and a try" {
  set_time_limit(120s)
  tab = open_window(:mouse, 1400, 900)
  resume(tab, wings[0].name, "NWNESWN" + "ESWN".repeat(6))
  expect at_edge(tab) == "bottom: Belfry +3"
  for (across, down, words) in [
    (1400, 1500, ""), (1400, 900, "bottom: Belfry +3"), (1400, 700, ""), (390, 950, ""),
    (1400, 900, "bottom: Belfry +3"),
  ] {
    tab.resize(across, down)
    expect at_edge(tab) == words
  }

  try_again(tab, 1)
  tab.scroll_by(css(".chart"), 0.0, -1000.0)
  expect at_edge(tab) == "bottom: Tea House +14"
  change_wing(tab, "The Even Cloister")
  expect at_edge(tab) == ""
}

test "in a try with the hint open, and while she's shown the way, all stays in sight" {
  set_time_limit(120s)
  tab = open_window(:mouse, 1400, 900)
  resume(tab, wings[3].name, shortest_ways(wings[3], 5).join(""))
  try_again(tab, 3)
  for control in ["Ask the way", "Show me"] {
    tab.click(control)
    let_her_arrive(tab)
    expect_all_in_sight(tab)
    expect tab.bounding_box(css("ul:has(.circuit)")).height
      >= tab.bounding_boxes(css(".circuit"))[0].height
  }
}

fn scale_ends(tab: BrowserTab) -> Text {
  scale = tab.texts(css(".scale"))
  "{scale[0]} to {scale[scale.size - 1]}"
}

test "the map grows to hold a room of her own, and gives away nothing about it"
    with Layout = NoLayout {} {
  tab = open_page()
  for (tower, altitude, ends, spot) in [
    ("Library", "-200", "−205 to +20", "293 1400"),
    ("Belfry", "200", "−5 to +205", "221 -1400"),
  ] {
    seek(tab, tower, altitude)
    expect scale_ends(tab) == ends and tab.texts(css(".chart .label")) == ["Fair morning"]
    expect tab.attribute(css(".sought"), "transform") == "translate({spot})"
    expect tab.attribute(css(".sought"), "data-tip") == "Not found yet"
    expect tab.count(css(".sought circle")) == 1 and tab.is_visible("○ sought")
  }

  tab.click("Forget it")
  expect scale_ends(tab) == "−5 to +20" and tab.texts(css(".mark")) == ["+14"]
  expect not tab.is_visible("○ sought")
}

test "the blue ring goes round a room's dot, star or red ring, and leaves it there"
    with Layout = NoLayout {} {
  tab = open_page()
  resume(tab, wings[0].name, "NWNESWNE")
  for (tower, altitude, shape, resident) in [
    ("Tea House", "7", ":not(.met) circle:not(.ring)", "Lionel the hare"),
    ("Tea House", "14", " .star", "Delphine the heron"),
    ("Belfry", "3", ".invited circle:not(.ring)", "Ferris the hare"),
  ] {
    seek(tab, tower, altitude)
    expect tab.texts(css(".mark")).sorted() == ["+14", "+3", "+7"]
    expect tab.count(css(".sought .ring, .sought{shape}")) == 2
    expect tab.attribute(css(".sought"), "data-tip") == resident
  }
}

test "her line stays in sight as the map grows and shrinks, and its edge still names her host's room" {
  set_time_limit(120s)
  tab = open_window(:mouse, 1400, 900)
  resume(tab, wings[0].name, "NWNESWN" + "ESWN".repeat(6))
  for altitude in ["200", "-200", "3"] {
    seek(tab, "Belfry", altitude)
    expect at_edge(tab) == "bottom: Belfry +3"
    expect_all_in_sight(tab)
  }

  tab.click("Forget it")
  expect at_edge(tab) == "bottom: Belfry +3"
  expect_all_in_sight(tab)
}

test "with a try, its hint and the directions to a far room all open, all stays in sight" {
  set_time_limit(120s)
  tab = open_window(:mouse, 1400, 900)
  resume(tab, wings[3].name, shortest_ways(wings[3], 5).join(""))
  if each(false, true) { tab.set_storage_full(true) }
  try_again(tab, 4)
  if tab.count(css(".unsaved")) > 0 { tab.click("Dismiss") }
  seek(tab, "Lookout", "-196")
  for control in ["Ask the way", "Directions"] { tab.click(control) }
  wait(1s)
  expect_all_in_sight(tab)
  expect is_within(tab.bounding_box(css(".seeking")), tab.bounding_box(css("main")))
  expect tab.bounding_box(css(".chart")).height >= 100.0
  expect tab.bounding_box(css("ul:has(.circuit)")).height
    >= tab.bounding_boxes(css(".circuit"))[0].height
}

// The text of a room's mark, if all of it is inside the map.
fn whole_height(tab: BrowserTab, mark: Str) -> Text {
  label = css("{mark} text")
  is_whole = is_within(tab.bounding_box(label), tab.bounding_box(css(".heights")))
  if is_whole { tab.texts(label).join("") } else { "cut off" }
}

test "the Attic's heights are whole, at the map's right edge" {
  set_time_limit(240s)
  (across, down) = each((1280, 720), (1400, 900), (390, 844))
  tab = open_window(:mouse, across, down)
  resume(tab, wings[3].name, "")
  for (typed, shown) in [("-120", "−120"), ("+200", "+200"), ("+40", "+40")] {
    seek(tab, "Attic", typed)
    expect whole_height(tab, ".sought") == shown
  }

  resume(tab, wings[3].name, "NWNEESWWNEESWWWSW" + "SENW".repeat(6))
  expect tab.texts(css(".altitude")) == ["+100"]
  expect whole_height(tab, "[aria-label='Attic +100']") == "+100"
}

// A walk that laps to about this height, and there calls at every room on four floors in a row.
fn round_of_calls(wing: Wing, height: Int) -> Text {
  court = wing.courtyards[0]
  lap = if (court.rise() > 0) == (height > 0) { court.lap() } else { retraced(court.lap()) }
  var route = wing.route(wing.gate, lap[0].from)
  for _ in 0..(height / court.rise()).abs() { route += lap }
  var trail = diary.spell(route), at = Place { landing: lap[0].from, altitude: total_rise(route) }
  skips_floors = wing.courtyards.all(it => it.rise() % 2 == 0)
  for tower in wing.towers {
    for altitude in height - 1..=height + 2 {
      gap = altitude - total_rise(wing.route(wing.gate, tower.landing))
      if skips_floors and gap % 2 != 0 { continue }
      room = Place { landing: tower.landing, altitude }
      trail += shortest_way(wing, at, room)
      at = room
    }
  }

  trail
}

// A line of type has room above and below its figures, which may overlap.
fn figures(line: BoundingBox) -> BoundingBox {
  BoundingBox { ..line, y: line.y + line.height * 0.15, height: line.height * 0.7 }
}

test "in every wing and tower, each height on the map is whole, and nothing is written over it" {
  set_time_limit(360s)
  number = each(0..wings.size)
  tab = open_page()

  // Each of these has the weather with the longest name.
  for i, height in [25, -155, 1045, -1055, -10_055] {
    (across, down) = [(320, 568), (1280, 720), (844, 390), (1400, 900)][(number + i) % 4]
    tab.resize(across, down)
    resume(tab, wings[number].name, round_of_calls(wings[number], height))
    map = tab.bounding_box(css(".heights"))
    heights = tab.bounding_boxes(css(".mark text, .scale")).map(figures)
    expect heights.filter(it => not is_within(it, map)) == []

    dots = tab.bounding_boxes(css(".mark > :is(.star, circle)"))
    others = heights + tab.bounding_boxes(css(".chart .label")).map(figures) + dots
    expect heights.filter(it => others.count(other => other.overlaps(it)) > 1) == []
  }
}
