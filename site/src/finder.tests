// A room of her own, as the page shows it.
import test_tabs { BrowserTab, css, wait }
import ./helpers {
  NoLayout, altimeter, count, let_her_arrive, open_page, resume, seek, sought, try_again, walk,
}
import ./plans { wings }
import ./screen { Layout }

with test_tabs, Layout = NoLayout {}

fn refusal(tab: BrowserTab, tower: Str, altitude: Str) -> Text {
  seek(tab, tower, altitude)
  problem = tab.texts(css(".problem")).join("")
  tab.click("Cancel")
  problem
}

test "a choice that won't do says why and changes nothing, and forgetting leaves her where she is" {
  set_time_limit(120s)
  tab = open_page()
  seek(tab, "Belfry", "+1")
  walk(tab, "NWN")
  diary = tab.stored(:local, "diary")
  for (tower, altitude, problem) in [
    ("Library", "2.5", "The altitude has to be a whole number from −200 to +200."),
    ("Library", "201", "That's too far. The altitude has to be from −200 to +200."),
    ("Library", "", "Type an altitude, such as 40 or -40."),
    ("Tea House", "7", "You're standing at that room already."),
  ] {
    expect refusal(tab, tower, altitude) == problem
    expect sought(tab) == "Seeking Belfry +1, 6 steps below you"
  }

  seek(tab, "Library", "-200")
  expect sought(tab) == "Seeking Library −200, 207 steps below you"
  expect tab.count(css("dialog")) == 0 and tab.stored(:local, "diary") == diary
  tab.click("Forget it")
  expect sought(tab) == "" and tab.is_disabled("Stop")
  expect altimeter(tab) == "+7 = 7 up − 0 down" and count(tab) == "3 flights taken, 7 for a star"
}

test "The Even Cloister refuses a floor that its stairs never reach, and offers those beside it" {
  tab = open_page()
  resume(tab, wings[1].name, "")
  expect refusal(tab, "Dovecote", "3")
    == "This wing's stairs never reach Dovecote +3. Try +2 or +4."
  expect sought(tab) == ""
  seek(tab, "Dovecote", "3")
  tab.type("Altitude", "4")
  expect tab.count(css(".problem")) == 0
  tab.press("enter")
  expect sought(tab) == "Seeking Dovecote +4, 4 steps above you"
}

test "choosing or forgetting a room while she walks neither stops her nor turns her" {
  tab = open_page()
  walk(tab, "NWN")
  for key in ["right", "down", "left"] { tab.press(key) }
  seek(tab, "Tea House", "7")
  wait(100ms)
  expect sought(tab).starts_with("Seeking Tea House +7") and tab.is_enabled("Stop")
  tab.click("Forget it")
  let_her_arrive(tab)
  expect altimeter(tab) == "+12 = 12 up − 0 down"
}

test "a reload, a change of wing or starting over forgets her room, here or in another tab" {
  set_time_limit(120s)
  (tab, other) = (open_page(), open_page())
  resume(tab, "The Three Bells", "")
  seek(tab, "Carillon", "40")
  tab.reload()
  expect sought(tab) == ""

  // She has no walk to lose yet.
  seek(tab, "Carillon", "40")
  for control in ["Start this wing over", "Start over"] { tab.click(control) }
  expect sought(tab) == ""

  for presser in [tab, other] {
    for controls in [
      ["Wing", "The Twin Courts", "Wing", "The Three Bells"][..],
      ["Start this wing over", "Start over"][..],
    ] {
      seek(tab, "Carillon", "40")
      walk(other, "N")
      expect sought(tab).starts_with("Seeking Carillon +40") and sought(other) == ""
      for control in controls { presser.click(control) }
      expect sought(tab) == ""
    }
  }
}

test "her room stays chosen as she begins and leaves a try, and picks the wing that she's in" {
  tab = open_page()
  resume(tab, wings[0].name, "NSNWNESWNEN")
  seek(tab, "Library", "0")
  try_again(tab, 1)
  expect sought(tab) == "Seeking Library 0, level with you"
  for control in ["Back to my walk", "Wing", "The Twin Courts"] { tab.click(control) }
  expect sought(tab) == "Seeking Library 0, 20 steps below you"
}

test "the form closes if another tab takes her to another wing, and then lists that one's towers" {
  (tab, other) = (open_page(), open_page())
  tab.click("Find a room")
  expect tab.texts(css("option")) == ["Tea House", "Belfry", "Library"]
  for control in ["Wing", "The Architect's Apology"] { other.click(control) }
  expect tab.count(css("dialog")) == 0
  tab.click("Find a room")
  expect tab.texts(css("option")) == ["Studio", "Archive", "Lookout", "Attic"]
}
