import test_tabs { BrowserTab, css }
import ./helpers { NoLayout, open_page, resume, shortest_ways, walk }
import ./plans { wings }
import ./screen { Layout }

with test_tabs, Layout = NoLayout {}

fn coat(tab: BrowserTab, figure: Str) -> Text {
  tab.attribute(css("{figure} .robe"), "fill") else panic("a coat has a color")
}

fn coats_in_drawing(tab: BrowserTab) -> List<Text> {
  List.filled_by(tab.count(css(".resident")), i => coat(tab, ":nth-child({i + 1} of .resident)"))
}

test "each tower's residents have their own color of coat, at any height and in every portrait" {
  set_time_limit(120s)
  wing = wings[each(0..wings.size)]
  tab = open_page()
  resume(tab, wing.name, "")
  coats = coats_in_drawing(tab)
  expect Set.of(coats).size == wing.towers.size

  // The towers take turns to invite her.
  var trail = ""
  for number, way in shortest_ways(wing, 5) {
    trail += way
    resume(tab, wing.name, trail[..trail.size - 1])
    expect coat(tab, ".invitation") == coats[number % coats.size]
    walk(tab, trail[trail.size - 1..])
    expect coats_in_drawing(tab) == coats
    for figure in [".doorstep", ".welcome > .portrait"] {
      expect coat(tab, figure) == coats[number % coats.size]
    }
  }

  for i in 0..5 {
    expect coat(tab, ".hosts > :nth-child({i + 1})") == coats[i % coats.size]
  }
}
