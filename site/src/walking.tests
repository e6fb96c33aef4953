import test_tabs { css, wait }
import ./helpers { NoLayout, altimeter, change_wing, let_her_arrive, open_page, walk }
import ./screen { Layout }

with test_tabs, Layout = NoLayout {}

test "a lap ends at the same spot in the drawing, seven steps higher" {
  tab = open_page()
  expect altimeter(tab) == "0 = 0 up − 0 down"
  walk(tab, "N")
  expect altimeter(tab) == "+3 = 3 up − 0 down"
  expect tab.attribute(css(".visitor"), "transform") == "translate(36 672)"
  expect tab.attribute(css(".thread"), "d")
    == "M36 672L-30 716L-66 788L-90 804L-126 876L-150 892L-186 964L-252 1008"
  walk(tab, "WNES")
  expect altimeter(tab) == "+10 = 10 up − 0 down"
  expect tab.attribute(css(".visitor"), "transform") == "translate(36 672)"
  walk(tab, "NESW")
  expect altimeter(tab) == "+5 = 10 up − 5 down"
}

test "the altimeter counts each step as it's taken" {
  tab = open_page()
  tab.set_frame_rate(60)
  tab.click("Walk north")
  var seen = List<Text>()
  for _ in 0..40 {
    reading = tab.texts(css(".altitude"))[0]
    if seen.last() != reading { seen.push(reading) }
    wait(20ms)
  }

  expect seen == ["0", "+1", "+2", "+3"]
}

test "the altimeter counts each step down too, as she comes to its riser" {
  tab = open_page()
  walk(tab, "N")
  tab.set_frame_rate(60)
  tab.click("Walk south")
  var seen = List<Text>()
  for _ in 0..40 {
    reading = altimeter(tab)
    if seen.last() != reading { seen.push(reading) }

    // Her path crosses the three risers at these distances across the drawing.
    place = tab.attribute(css(".visitor"), "transform") else panic("she's drawn somewhere")
    across = place.replace("translate(", "").cut(' ').0.to_int() else panic("it's a whole number")
    expect [-48, -108, -168].count(it => across < it) <= seen.size - 1
    expect [-48, -108, -168].count(it => across <= it) >= seen.size - 1
    wait(20ms)
  }

  expect seen
    == ["+3 = 3 up − 0 down", "+2 = 3 up − 1 down", "+1 = 3 up − 2 down", "0 = 3 up − 3 down"]
}

test "the compass offers just the flights that there are, with the rise of each" {
  tab = open_page()
  expect tab.is_disabled("Walk east")
  walk(tab, "ESWN")
  expect altimeter(tab) == "+3 = 3 up − 0 down"
  expect tab.texts(css(".way")) == ["+2", "−1", "−3", "+1"]
}

test "each press of Step back undoes one more flight, however quickly they come" {
  tab = open_page()
  walk(tab, "NWNE")
  tab.click("Step back")
  tab.click("Step back")
  let_her_arrive(tab)
  expect altimeter(tab) == "+5 = 9 up − 4 down"
}

test "Retrace all winds in the whole thread, even from the middle of a flight" {
  tab = open_page()
  walk(tab, "NWNES")
  tab.press("left")
  tab.press("up")
  wait(300ms)
  tab.click("Retrace all")
  let_her_arrive(tab)
  expect altimeter(tab) == "0 = 12 up − 12 down"
  expect tab.attribute(css(".thread"), "d") == ""
  expect tab.is_disabled("Step back")
}

test "Stop halts her at the next landing" {
  tab = open_page()
  for key in ["up", "left", "up"] { tab.press(key) }
  tab.click("Stop")
  let_her_arrive(tab)
  expect altimeter(tab) == "+3 = 3 up − 0 down"
}

test "after a lap the stones are the same, and the weather and the residents aren't" {
  tab = open_page()
  walk(tab, "N")
  expect tab.texts(css(".forecast")) == ["Blossom wind"]
  expect tab.count(css(".weather-blossom .resident .hare")) == 3 and tab.count(css(".petals")) == 1
  walk(tab, "WNES")
  expect tab.texts(css(".forecast")) == ["Falling leaves"]
  expect tab.count(css(".weather-autumn .resident .fox")) == 3 and tab.count(css(".leaves")) == 1
}

test "choosing the wing that she's in doesn't snatch her back from the middle of a flight" {
  tab = open_page()
  tab.press("up")
  tab.press("left")
  wait(300ms)
  change_wing(tab, "The Twin Courts")
  let_her_arrive(tab)
  expect altimeter(tab) == "+5 = 5 up − 0 down"
}

test "nothing that only looks round, or that's thought better of, changes where she's going" {
  set_time_limit(120s)
  tab = open_page()
  for key in ["up", "left", "up", "right", "down"] { tab.press(key) }
  wait(300ms)
  presses = each(
    ["Zoom in", "Zoom out"],
    ["See it from the side", "Close"],
    ["How to play", "Close"],
    ["Ask the way", "Ask the way"],
    ["Start this wing over", "Cancel"],
    ["Wing", "escape"],
    ["Wing", "The Twin Courts"],
  )
  expect tab.is_enabled("Stop")
  for control in presses {
    if control == "escape" { tab.press(control) } else { tab.click(control) }
  }

  let_her_arrive(tab)
  expect altimeter(tab) == "+10 = 10 up − 0 down"
}
