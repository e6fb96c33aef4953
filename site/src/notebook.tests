import test_tabs { BrowserTab, css }
import ./helpers { NoLayout, altimeter, change_wing, let_her_arrive, open_page, walk }
import ./screen { Layout }

with test_tabs, Layout = NoLayout {}

// Each circuit's name, and then its clockwise rise.
fn noted(tab: BrowserTab) -> List<Text> {
  tab.texts(css(".circuit strong, .circuit button:first-of-type"))
}

test "a courtyard's rise is a secret until she has been round it, and is then noted once" {
  tab = open_page()
  walk(tab, "NENW")
  expect tab.texts(css(".medallion .rise")) == ["?", "?"] and tab.count(css(".circuit")) == 0
  walk(tab, "S")
  expect tab.is_visible("New circuit: Well Court, −5 clockwise and +5 the other way.")
  walk(tab, "ENWS")
  expect tab.texts(css(".medallion .rise")) == ["?", "−5"]
  expect tab.texts(css(".circuit strong, .circuit small, .circuit button"))
    == ["Well Court", "Drops clockwise", "−5", "+5"]
}

test "a level courtyard is noted, and has no lap buttons" {
  tab = open_page()
  change_wing(tab, "The Even Cloister")
  walk(tab, "WNES")
  expect altimeter(tab) == "0 = 4 up − 4 down"
  expect tab.is_visible("New circuit: Yew Court, level either way round.")
  expect tab.texts(css(".medallion text")) == ["Lime", "?", "Echo", "?", "Yew", "0"]
  expect tab.texts(css(".circuit strong, .circuit small, .circuit button"))
    == ["Yew Court", "Built the right way up"]
}

test "lap buttons add up to just what they say, even from a landing that's off the circuit" {
  tab = open_page()
  walk(tab, "NWNESNESWS")
  expect altimeter(tab) == "+2 = 10 up − 8 down"
  spot = tab.attribute(css(".visitor"), "transform")
  tab.click("−7: counterclockwise round Fig Court")
  tab.click("−5: clockwise round Well Court")
  tab.click("−5: clockwise round Well Court")
  let_her_arrive(tab)
  expect altimeter(tab) == "−15 = 19 up − 34 down"
  expect tab.attribute(css(".visitor"), "transform") == spot
}

test "the map has each room once, in its tower and at its height, and just the weather she has seen" {
  tab = open_page()
  expect tab.texts(css(".chart .label")) == ["Fair morning"] and tab.texts(css(".mark")) == ["+14"]
  walk(tab, "NWNESWN")
  tab.click("Open the next invitation")
  walk(tab, "SWEW")
  expect tab.texts(css(".mark")) == ["+7", "+14", "+16", "+3"]
  expect tab.texts(css(".met:has(.star)")) == ["+14"]
  expect tab.attribute(css(".invited"), "transform") == "translate(221 -21)"
  expect tab.attribute(css("[aria-label='Library +16']"), "transform") == "translate(293 -112)"
  expect tab.attribute(css(".you"), "transform") == "translate(0 -112)"
  expect tab.texts(css(".chart .label"))
    == ["Fair morning", "Blossom wind", "Falling leaves", "Long sunset"]
}

test "a lap that's asked for while she's walking starts from where she's going" {
  tab = open_page()
  walk(tab, "NWNES")
  tab.press("left")
  tab.click("−7: counterclockwise round Fig Court")
  let_her_arrive(tab)
  expect altimeter(tab) == "+5 = 12 up − 7 down"
}

test "a circuit's sketch has all of its flights, and the map keeps the depths that she has left" {
  tab = open_page()
  walk(tab, "N" + "NESW".repeat(2) + "ENWS".repeat(2))
  sketch = tab.attribute(css(".sketch .lap"), "d") else ""
  expect sketch.bytes.count(byte => byte == 'M') == 4
  expect tab.texts(css(".chart .label")) == ["Soft rain", "Fair morning", "Blossom wind"]
}

test "a lap that looks in at the Belfry is noted, and its button leaves the Belfry out" {
  tab = open_page()
  walk(tab, "NWNENS")
  expect tab.count(css(".circuit")) == 0
  walk(tab, "S")
  expect altimeter(tab) == "+10 = 14 up − 4 down"
  expect tab.texts(css(".medallion .rise")) == ["+7", "?"]
  expect tab.is_visible("New circuit: Fig Court, +7 clockwise and −7 the other way.")
  spot = tab.attribute(css(".visitor"), "transform")
  tab.click("−7: counterclockwise round Fig Court")
  let_her_arrive(tab)
  expect altimeter(tab) == "+3 = 14 up − 11 down"
  expect tab.attribute(css(".visitor"), "transform") == spot
  expect (tab.stored(:local, "diary") else "").contains(`"NWNENSSNWSE"`)
}

test "a step back in the middle of a lap doesn't spoil it" {
  tab = open_page()
  walk(tab, "NNES")
  tab.click("Step back")
  walk(tab, "SW")
  expect altimeter(tab) == "−2 = 4 up − 6 down" and noted(tab) == ["Well Court", "−5"]
}

test "a counterclockwise lap with two side trips is noted, and still is after a reload" {
  tab = open_page()
  walk(tab, "NNNSWSWEE")
  expect altimeter(tab) == "−4 = 11 up − 15 down" and noted(tab) == ["Fig Court", "+7"]
  tab.reload()
  expect altimeter(tab) == "−4 = 11 up − 15 down" and noted(tab) == ["Fig Court", "+7"]
}

test "a lap of both courtyards, with side trips, gives away neither one's rise" {
  tab = open_page()
  walk(tab, "NWWENENSESW")
  expect altimeter(tab) == "+5 = 17 up − 12 down" and noted(tab) == ["Fig and Well Courts", "+2"]
  expect tab.texts(css(".medallion .rise")) == ["?", "?"]
}

test "going three quarters of the way round, and coming back, notes nothing" {
  tab = open_page()
  walk(tab, "NWNEWSE")
  expect altimeter(tab) == "+3 = 9 up − 6 down" and noted(tab).is_empty()
}

test "a lap of one courtyard and then of the other isn't a lap of both" {
  tab = open_page()
  walk(tab, "NENWSNWSE")
  expect tab.texts(css(".altitude")) == ["+1"]
  expect noted(tab) == ["Well Court", "−5", "Fig Court", "+7"]
}

test "a side trip still counts against the star" {
  tab = open_page()
  walk(tab, "NWNENSSWN")
  expect tab.texts(css(".score")) == ["You took 9 flights. The shortest way takes 7."]
}
