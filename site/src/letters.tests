import test_tabs { css, wait }
import ./helpers {
  NoLayout, altimeter, count, finish_the_last_tour, let_her_arrive, open_page, resume,
  shortest_ways, walk,
}
import ./plans { wings }
import ./screen { Layout }

with test_tabs, Layout = NoLayout {}

test "the right door at the wrong height is someone else's" {
  tab = open_page()
  expect tab.texts(css(".request, .invitation .gap")) == [
    "Delphine the heron expects you in the Tea House at altitude +14.",
    "That's 14 steps above you.",
  ]
  expect tab.texts(css(".signboard")) == ["Tea House +14", "Belfry", "Library"]
  walk(tab, "NWN")
  expect tab.texts(css(".doorstep .eyebrow, .doorstep .gap")) == [
    "Lionel the hare · Tea House +7",
    "Right door, wrong height. Your host is 7 steps above you.",
  ]
  expect tab.count(css(".welcome")) == 0
}

test "the shortest way earns a star, and a longer one is told what it could have been" {
  tab = open_page()
  walk(tab, "NWNESWN")
  expect tab.is_visible("You found Delphine the heron")
  expect tab.texts(css(".score")) == ["★ You took 7 flights, and there's no shorter way."]
  tab.click("Open the next invitation")
  expect tab.texts(css(".invitation .eyebrow, .invitation .gap"))
    == ["Invitation 2 of 5", "That's 11 steps below you."]
  walk(tab, "EW" + "SEN" + "ESWN" + "ESWN" + "N")
  expect tab.texts(css(".score")) == ["You took 14 flights. The shortest way takes 12."]
}

test "she stops at her host's door, even if she was going further" {
  tab = open_page()
  walk(tab, "NWNESWNES")
  expect altimeter(tab) == "+14 = 14 up − 0 down" and tab.count(css(".welcome")) == 1
}

test "she stops at her host's door in the middle of a lap" {
  tab = open_page()
  walk(tab, "NWNES")
  tab.click("+7: clockwise round Fig Court")
  let_her_arrive(tab)
  expect altimeter(tab) == "+14 = 14 up − 0 down" and tab.count(css(".welcome")) == 1
}

test "doing just what the hint says finds the room, without waiting between the presses" {
  tab = open_page()
  walk(tab, "NWNES" + "NESW" + "NESW")
  tab.click("Ask the way")
  expect tab.texts(css(".hint")) == [
    "Going straight to the door leaves you at −3, so you need +17. That's 1 lap clockwise round Fig Court and 2 laps counterclockwise round Well Court.",
  ]
  tab.click("+7: clockwise round Fig Court")
  tab.click("+5: counterclockwise round Well Court")
  tab.click("+5: counterclockwise round Well Court")
  expect tab.texts(css(".hint")) == ["No more laps. “Go to the door” will take you there."]
  tab.click("Go to the door")
  let_her_arrive(tab)
  expect tab.is_visible("You found Delphine the heron")
}

test "the fifth host ends the tour, and points to the next wing" {
  set_time_limit(120s)
  tab = open_page()
  tour = [
    "NWNESWN",
    "E" + "ESWN".repeat(2) + "SWNE" + "WSEN".repeat(2) + "N",
    "S" + "ESWN".repeat(2) + "WSENWSW",
    "EN" + "EESWWN".repeat(2),
    "ESWN".repeat(2) + "E" + "SENW".repeat(5) + "N",
  ]
  for number, trail in tour {
    if number > 0 { tab.click("Open the next invitation") }
    walk(tab, trail)
  }

  expect tab.has_text(css(".summary"), "found 4 of 5 shortest ways")
  tab.click("On to The Even Cloister")
  expect tab.texts(css(".wanted")) == ["Dovecote −12"] and tab.count(css(".welcome")) == 0
}

test "after the last wing's tour, she can stay for its sixth invitation" {
  set_time_limit(120s)
  tab = open_page()
  finish_the_last_tour(tab)
  expect tab.has_text(css(".summary"), "found 5 of 5 shortest ways")
  tab.click("Stay in this wing")
  expect tab.texts(css(".altitude, .invitation .eyebrow, .request b, .welcome"))
    == ["+40", "Invitation 6", "Archive", "−39"]
  expect count(tab) == "0 flights taken, 31 for a star"
}

test "she turns to face whoever is at the door" {
  tab = open_page()
  walk(tab, "N")
  expect tab.attribute(css(".visitor > g"), "transform") == "scale(1 1)"
  walk(tab, "WN")
  expect tab.attribute(css(".visitor > g"), "transform") == "scale(-1 1)"
}

test "a call next door takes one flight" {
  tab = open_page()
  resume(tab, wings[1].name, shortest_ways(wings[1], 9).join(""))
  walk(tab, "E")
  expect tab.texts(css(".score")) == ["★ You took 1 flight, and there's no shorter way."]
}

test "the letter counts each flight at its landing, and starts afresh for the next invitation" {
  tab = open_page()
  expect count(tab) == "0 flights taken, 7 for a star"
  tab.press("up")
  wait(400ms)
  expect tab.is_enabled("Stop") and count(tab) == "0 flights taken, 7 for a star"
  let_her_arrive(tab)
  expect count(tab) == "1 flight taken, 7 for a star"
  walk(tab, "SN")
  expect count(tab) == "3 flights taken, 7 for a star"
  walk(tab, "WNESWN")
  tab.click("Open the next invitation")
  walk(tab, "EN")
  expect altimeter(tab) == "+20 = 23 up − 3 down" and count(tab) == "2 flights taken, 12 for a star"
}
