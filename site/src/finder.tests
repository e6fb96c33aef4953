// A room of her own, as the page shows it.
import test_tabs { BrowserTab, css, wait }
import ./diary
import ./helpers {
  NoLayout, altimeter, change_wing, count, found_notices, guest_book, is_within, let_her_arrive,
  open_page, open_window, press_by_keys, resume, seek, shortest_ways, sought, start_over, try_again,
  walk, window_box,
}
import ./plans { wings }
import ./rooms { room_at }
import ./screen { BrowserLayout, Layout }
import ./stairs { Place }

with test_tabs, Layout = NoLayout {}

fn refusal(tab: BrowserTab, tower: Str, altitude: Str) -> Text {
  seek(tab, tower, altitude)
  problem = tab.texts(css(".problem")).join("")
  tab.click("Cancel")
  problem
}

test "a choice that won't do says why and changes nothing, and forgetting leaves her where she is" {
  set_time_limit(120s)
  tab = open_page()
  seek(tab, "Belfry", "+1")
  walk(tab, "NWN")
  diary = tab.stored(:local, "diary")
  for (tower, altitude, problem) in [
    ("Library", "2.5", "The altitude has to be a whole number from −200 to +200."),
    ("Library", "201", "That's too far. The altitude has to be from −200 to +200."),
    ("Library", "", "Type an altitude, such as 40 or -40."),
    ("Tea House", "7", "You're standing at that room already."),
  ] {
    expect refusal(tab, tower, altitude) == problem
    expect sought(tab) == "Seeking Belfry +1, 6 steps below you"
  }

  seek(tab, "Library", "-200")
  expect sought(tab) == "Seeking Library −200, 207 steps below you"
  expect tab.count(css("dialog")) == 0 and tab.stored(:local, "diary") == diary
  tab.click("Forget it")
  expect sought(tab) == "" and tab.is_disabled("Stop")
  expect altimeter(tab) == "+7 = 7 up − 0 down" and count(tab) == "3 flights taken, 7 for a star"
}

test "The Even Cloister refuses a floor that its stairs never reach, and offers those beside it" {
  tab = open_page()
  resume(tab, wings[1].name, "")
  expect refusal(tab, "Dovecote", "3")
    == "This wing's stairs never reach Dovecote +3. Try +2 or +4."
  expect sought(tab) == ""
  seek(tab, "Dovecote", "3")
  tab.type("Altitude", "4")
  expect tab.count(css(".problem")) == 0
  tab.press("enter")
  expect sought(tab) == "Seeking Dovecote +4, 4 steps above you"
}

test "choosing or forgetting a room while she walks neither stops her nor turns her" {
  tab = open_page()
  walk(tab, "NWN")
  for key in ["right", "down", "left"] { tab.press(key) }
  seek(tab, "Tea House", "7")
  wait(100ms)
  expect sought(tab).starts_with("Seeking Tea House +7") and tab.is_enabled("Stop")
  tab.click("Forget it")
  let_her_arrive(tab)
  expect altimeter(tab) == "+12 = 12 up − 0 down"
}

test "a reload, a change of wing or starting over forgets her room, here or in another tab" {
  set_time_limit(120s)
  (tab, other) = (open_page(), open_page())
  resume(tab, "The Three Bells", "")
  seek(tab, "Carillon", "40")
  tab.reload()
  expect sought(tab) == ""

  // She has no walk to lose yet.
  seek(tab, "Carillon", "40")
  start_over(tab)
  expect sought(tab) == ""

  for presser in [tab, other] {
    for starts_over in [false, true] {
      seek(tab, "Carillon", "40")
      walk(other, "N")
      expect sought(tab).starts_with("Seeking Carillon +40") and sought(other) == ""
      if starts_over {
        start_over(presser)
      } else {
        for wing in ["The Twin Courts", "The Three Bells"] { change_wing(presser, wing) }
      }

      expect sought(tab) == ""
    }
  }
}

test "her room stays chosen as she begins and leaves a try, and picks the wing that she's in" {
  tab = open_page()
  resume(tab, wings[0].name, "NSNWNESWNEN")
  seek(tab, "Library", "0")
  try_again(tab, 1)
  expect sought(tab) == "Seeking Library 0, level with you"
  tab.click("Back to my walk")
  change_wing(tab, "The Twin Courts")
  expect sought(tab) == "Seeking Library 0, 20 steps below you"
}

test "the form closes if another tab takes her to another wing, and then lists that one's towers" {
  (tab, other) = (open_page(), open_page())
  tab.click("Find a room")
  expect tab.texts(css("option")) == ["Tea House", "Belfry", "Library"]
  change_wing(other, "The Architect's Apology")
  expect tab.count(css("dialog")) == 0
  tab.click("Find a room")
  expect tab.texts(css("option")) == ["Studio", "Archive", "Lookout", "Attic"]
}

fn directions_given(tab: BrowserTab) -> Text { tab.texts(css(".directions")).join("") }

fn ringed(tab: BrowserTab) -> List<Text> {
  if tab.count(css(".ring")) == 0 { return [] }
  [tab.name_of(css(".mark:has(.ring)"))]
}

test "finding her room brings a notice, and isn't a call" {
  tab = open_page()
  seek(tab, "Belfry", "1")
  expect sought(tab) == "Seeking Belfry +1, 1 step above you"
  expect tab.texts(css(".wanted")) == ["Tea House +14"] and ringed(tab) == ["Belfry +1"]
  tab.click("Directions")
  expect directions_given(tab)
    == "Going straight to the door leaves you at +6, so you need −5. That's 1 lap clockwise round Well Court."
  walk(tab, "NNESWNN")
  expect found_notices(tab) == ["You found Anselm the cat"]
    and sought(tab) == ""
    and ringed(tab) == []
  expect tab.count(css(".welcome")) == 0 and guest_book(tab) == []
  expect count(tab) == "7 flights taken, 7 for a star"
}

test "she stops at the latest room that she chose, and can still earn the star from there" {
  tab = open_page()
  seek(tab, "Belfry", "+1")
  seek(tab, "Tea House", "+7")
  expect ringed(tab) == ["Tea House +7"] and tab.texts(css(".mark")) == ["+7", "+14"]
  walk(tab, "NWNE")
  expect altimeter(tab) == "+7 = 7 up − 0 down" and count(tab) == "3 flights taken, 7 for a star"
  expect found_notices(tab) == ["You found Lionel the hare"]
  walk(tab, "ESWN")
  expect tab.texts(css(".welcome h2, .score"))
    == ["You found Delphine the heron", "★ You took 7 flights, and there's no shorter way."]
}

test "she passes her room's door at another height, and is welcomed if it's her host's room too" {
  tab = open_page()
  seek(tab, "Tea House", "+14")
  walk(tab, "NWNESWN")
  expect tab.texts(css(".welcome h2, .score"))
    == ["You found Delphine the heron", "★ You took 7 flights, and there's no shorter way."]
  tab.click("Open the next invitation")
  expect found_notices(tab) == [] and sought(tab) == ""
  expect guest_book(tab) == ["1, Delphine the heron, Tea House +14, 7, 7, ★"]
}

test "a way that she's shown doesn't find her room, and a try that she walks does" {
  set_time_limit(120s)
  tab = open_page()
  walk(tab, "NSNWNESWN")
  tab.click("Try again")
  seek(tab, "Tea House", "+7")
  tab.click("Show me")
  let_her_arrive(tab)
  expect altimeter(tab) == "+14 = 14 up − 0 down" and found_notices(tab) == []
  expect sought(tab) == "Seeking Tea House +7, 7 steps below you"
  expect refusal(tab, "Tea House", "14") == "You're standing at that room already."
  tab.click("Start again")
  walk(tab, "NWN")
  expect found_notices(tab) == ["You found Lionel the hare"] and sought(tab) == ""
  expect tab.texts(css(".invitation .eyebrow")) == ["Trying invitation 1 again"]
  expect count(tab) == "3 flights taken, 7 for a star"
}

test "a second tab neither seeks her room nor hears that she found it" {
  tab = open_page()
  resume(tab, "The Three Bells", "")
  seek(tab, "Foundry", "-1")
  other = open_page()
  expect sought(other) == "" and ringed(other) == []
  expect sought(tab) == "Seeking Foundry −1, 1 step below you"
  walk(tab, "NNE")
  expect found_notices(tab) == ["You found Mei the cat"] and found_notices(other) == []
  expect altimeter(other) == altimeter(tab)
}

test "a flight that loses to another tab's finds nothing, and she goes on seeking" {
  tab = open_page()
  seek(tab, "Tea House", "7")
  walk(tab, "NW")
  tab.store(:local, "diary", `{"trails":{"The Twin Courts":"NWE"}}`, is_heard: false)
  walk(tab, "N")
  expect found_notices(tab) == [] and sought(tab) == "Seeking Tea House +7, 4 steps above you"
  walk(tab, "WN")
  expect found_notices(tab) == ["You found Lionel the hare"]
}

test "in every wing, seeking rooms on her way leaves all as the same flights do without" {
  set_time_limit(240s)
  number = each(0..wings.size)
  wing = wings[number]
  trail = shortest_ways(wing, 2).join("")
  var places: List<Place> = [wing.entrance()]
  for flight in diary.read_route(wing, trail) {
    places.push(Place {
      landing: flight.to,
      altitude: places[places.size - 1].altitude + flight.rise(),
    })
  }

  (tab, plain) = (open_page(), test_tabs.open_tab("/", browser: "other"))
  resume(tab, wing.name, "")
  resume(plain, wing.name, trail)
  var done = 0
  for at, place in places {
    tower = wing.tower_at(place.landing) else continue
    seek(tab, tower.name, "{place.altitude}")

    // She's sent the whole way, and has to stop at this room.
    walk(tab, trail[done..])
    done = at
    news = tab.texts(css(".welcome h2")) + found_notices(tab)
    expect news.first() == "You found {room_at(wing, place).resident}" and sought(tab) == ""
    if tab.count(css(".welcome")) > 0 { tab.click("Open the next invitation") }
  }

  expect altimeter(tab) == altimeter(plain) and count(tab) == count(plain)
  expect guest_book(tab) == guest_book(plain) and guest_book(tab).size == 2
  expect tab.texts(css(".request, .mark")) == plain.texts(css(".request, .mark"))
}

test "the directions follow her, while the letter's buttons keep to her invitation" {
  tab = open_page()
  seek(tab, "Belfry", "1")
  for button in ["Directions", "Ask the way"] { tab.click(button) }
  expect tab.texts(css(".hint")) == [
    "Going straight to the door leaves you at 0, so you need +14. That's 2 laps clockwise round Fig Court.",
  ]
  tab.click("Go to the door")
  let_her_arrive(tab)
  expect tab.texts(css(".doorstep .eyebrow"))[0].ends_with("Tea House 0")
  walk(tab, "EESW")
  expect directions_given(tab) == "No more laps. Walk north, then north."
  for _ in 0..2 { tab.press("up") }
  expect directions_given(tab) == "No more laps. You're on your way there."
  let_her_arrive(tab)
  expect found_notices(tab) == ["You found Anselm the cat"] and directions_given(tab) == ""
}

test "if a try, a shown way or another tab puts her at her room, she has to walk back to find it" {
  set_time_limit(120s)
  (tab, other) = (open_page(), open_page())
  resume(tab, wings[0].name, shortest_ways(wings[0], 2).join(""))
  seek(tab, "Tea House", "14")
  tab.click("Directions")
  try_again(tab, 1)
  tab.click("Show me")
  let_her_arrive(tab)
  expect tab.is_disabled("Directions") and directions_given(tab) == ""
  try_again(tab, 2)
  for _ in 0..2 {
    expect sought(tab) == "Seeking Tea House +14, level with you" and found_notices(tab) == []
    expect directions_given(tab)
      == "You're at its door, but you have to walk there to find it. Step away and come back."
    walk(other, "SN")
  }

  walk(tab, "SN")
  expect found_notices(tab) == ["You found Delphine the heron"] and tab.count(css(".welcome")) == 0
}

test "a room can be chosen, forgotten and found by keyboard, and keys in its form don't walk her"
    with Layout = BrowserLayout {} {
  set_time_limit(120s)
  tab = open_page()
  resume(tab, wings[0].name, "N")
  for is_forgotten in [true, false] {
    press_by_keys(tab, "Find a room")
    for key in ["down", "tab", "z", "r", "left", "up", "enter"] { tab.press(key) }
    expect tab.count(css(".problem")) == 1
    tab.type("Altitude", "6")
    tab.press("enter")
    expect sought(tab) == "Seeking Belfry +6, 3 steps above you" and tab.is_focused(css(".seeking"))
    press_by_keys(tab, if is_forgotten { "Forget it" } else { "Directions" })
    expect tab.is_focused(if is_forgotten { "Find a room" } else { "Directions" })
    expect tab.is_disabled("Stop") and altimeter(tab) == "+3 = 3 up − 0 down"
  }

  walk(tab, "NN")
  expect sought(tab) == ""

  // The button that had the focus has gone, and the keys still work.
  walk(tab, "S")
  expect altimeter(tab) == "+2 = 7 up − 5 down"
}

test "on a phone, the form and the words for her own room fit, and come into sight"
    with Layout = BrowserLayout {} {
  set_time_limit(240s)
  (width, height) = each((320, 568), (667, 331))
  window = window_box(width, height)
  tab = open_window(:finger, width, height)
  tab.tap("Find a room")
  tab.tap("Seek it")
  for part in tab.bounding_boxes(css("dialog :is(select, input, .problem, button)")) {
    expect is_within(part, window)
  }

  tab.type("Altitude", "-200")
  tab.tap("Seek it")
  wait(1s)
  words = tab.bounding_box(css(".seeking .words"))
  expect is_within(words, window) and not words.overlaps(tab.bounding_box(css(".stage")))
  tab.tap("Directions")
  expect tab.count(css(".directions")) == 1
  expect not tab.overflows_horizontally(css("html, .seeking, button"))
  tab.tap("Forget it")
  expect sought(tab) == "" and tab.is_disabled("Stop") and altimeter(tab) == "0 = 0 up − 0 down"
}

test "no run of clicks breaks a room of her own" with Layout = BrowserLayout {} {
  set_time_limit(120s)
  tab = open_page()
  resume(tab, wings[1].name, shortest_ways(wings[1], 1).join(""))
  seek(tab, "Dovecote", "-200")
  tab.click("Directions")
  tab.run_random_steps(60)
}
