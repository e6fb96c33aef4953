import random
import test_tabs { BoundingBox, BrowserTab, css }
import ./circuits { Circuit }
import ./diary
import ./helpers { is_within, open_page, open_window, resume }
import ./invitations
import ./masonry
import ./plans { wings }
import ./stairs { retraced }

with test_tabs

test "on a phone, the red sign in the largest wing can be read, and all nine are whole and apart" {
  tab = open_window(:mouse, 390, 800)
  resume(tab, "The Architect's Apology", "")
  expect tab.bounding_box(css(".wanted text", text: "Studio +17")).height >= 11.0
  signs = tab.bounding_boxes(css(".signboard, .medallion"))
  expect signs.size == 9
  for i, sign in signs {
    expect is_within(sign, tab.bounding_box(css(".stage")))
    expect not signs[..i].any(other => other.overlaps(sign))
  }
}

// Whether the oval that fills the one box touches the edge of the diamond that fills the other.
fn touches(oval: BoundingBox, diamond: BoundingBox) -> Bool {
  for step in -20..=20 {
    across = F64(step) / 20.0
    for down in [1.0 - across.abs(), across.abs() - 1.0] {
      x = (diamond.x + diamond.width * (1.0 + across) / 2.0 - oval.x) / oval.width
      y = (diamond.y + diamond.height * (1.0 + down) / 2.0 - oval.y) / oval.height
      if (x - 0.5).hypot(y - 0.5) <= 0.5 { return true }
    }
  }

  false
}

fn number_in(tab: BrowserTab, target: Str, attribute: Str) -> F64 {
  tab.attribute(css(target), attribute)?.to_float() else panic("{target} has a {attribute}")
}

// How many pixels each of the drawing's units takes. A landing is 216 of them across.
fn drawn_scale(tab: BrowserTab) -> F64 {
  tab.bounding_boxes(css(".floor:has(+ .inlay)"))[0].width / 216.0
}

// The size of the type, in pixels, on each tower's sign that matches.
fn type_on_boards(tab: BrowserTab, boards: Str) -> List<F64> {
  first = ":nth-child(1 of {boards})"
  share = number_in(tab, "{first} > text", "font-size") / number_in(tab, "{first} > rect", "height")
  tab.bounding_boxes(css("{boards} > rect")).map(it => it.height * share)
}

fn expect_readable(tab: BrowserTab) {
  // A line of text has a box that's about a pixel taller than its type.
  for (part, pixels) in [(".wanted text, .rise", 11.0), (".signboard text, .name", 9.0)] {
    for text in tab.bounding_boxes(css(part)) { expect text.height.round() >= pixels + 1.0 }
  }

  // That's rough, so the type's own size is worked out too, to a hundredth of a pixel.
  for (boards, pixels) in [(".wanted", 10.99), (".signboard", 8.99)] {
    for size in type_on_boards(tab, boards) { expect size >= pixels }
  }

  scale = drawn_scale(tab)
  for (line, pixels) in [(".rise", 10.99), (".name", 8.99)] {
    expect number_in(tab, ":nth-child(1 of .medallion) > {line}", "font-size") * scale >= pixels
  }
}

fn expect_whole_and_clear(tab: BrowserTab) {
  stage = tab.bounding_box(css(".stage"))
  boards = tab.bounding_boxes(css(".signboard"))
  medallions = tab.bounding_boxes(css(".medallion"))
  signs = boards + medallions
  for i, sign in signs {
    expect is_within(sign, stage) and not signs[..i].any(other => other.overlaps(sign))
  }

  for landing in tab.bounding_boxes(css(".floor:has(+ .inlay)")) {
    expect not boards.any(it => it.overlaps(landing))
    expect not medallions.any(it => touches(it, landing))
  }
}

test "beside the notebook, the largest wing's nine signs can be read, and are whole and clear" {
  set_time_limit(120s)
  tab = open_page()
  resume(tab, "The Architect's Apology", "")
  for (width, height) in [(840, 560), (1024, 768), (1366, 657)] {
    tab.resize(width, height)
    expect tab.texts(css(".wanted text, .rise")) == ["?", "?", "?", "?", "?", "Studio +17"]
    expect tab.count(css(".signboard, .medallion")) == 9
    expect_readable(tab)
    expect_whole_and_clear(tab)
  }
}

test "on phones, every wing's signs can be read and cover nothing, whichever tower invites her" {
  set_time_limit(120s)
  wing = wings[each(0..wings.size)]
  tab = open_page(hand: :finger)
  var route = wing.courtyards.flat_map(
    it => circuits.round_trip(wing, Circuit { name: "", lap: it.lap() }, :clockwise, wing.gate)
  )
  route += retraced(route)
  for number, tower in wing.towers {
    resume(tab, wing.name, diary.spell(route))
    expect tab.has_text(css(".wanted"), tower.name) and not tab.has_text(css(".rise"), "?")
    for (width, height) in [(320, 640), (360, 700), (430, 930), (844, 390), (390, 800)] {
      tab.resize(width, height)
      expect_readable(tab)
      expect_whole_and_clear(tab)
    }

    for control in tab.bounding_boxes(css(".stage button, .altimeter")) {
      expect not tab.bounding_boxes(css(".signboard, .medallion")).any(it => it.overlaps(control))
    }

    // These have too little room for lettering of the full size.
    for (width, height) in [(375, 520), (568, 260)] {
      tab.resize(width, height)
      expect_whole_and_clear(tab)
    }

    way = invitations.nth(wing, number).way
    route += way + retraced(way)
  }
}

// Each side of every size at which the layout changes.
const widths = [320, 527, 528, 831, 832, 1199, 1200, 1600]
const heights = [320, 511, 512, 783, 784, 900]

test "in windows of every shape, every wing's signs can be read, and are whole and clear" {
  set_time_limit(720s)
  number = each(0..wings.size)
  wing = wings[number]
  var rng = random.new(number), windows = widths.flat_map(width => heights.map(it => (width, it)))
  for _ in 0..24 { windows.push((320 + rng.below(1700), 320 + rng.below(900))) }
  tab = open_page(hand: :finger)
  tab.set_reduced_motion(true)
  resume(tab, wing.name, "")
  for (width, height) in windows {
    tab.resize(width, height)
    if F64(masonry.frame(wing).width) * drawn_scale(tab) >= 260.0 { expect_readable(tab) }
    expect_whole_and_clear(tab)
    covered = tab.bounding_boxes(css(".signboard, .medallion, .floor:has(+ .inlay)"))
    for control in tab.bounding_boxes(css(".stage button, .altimeter")) {
      expect not covered.any(it => it.overlaps(control))
    }
  }
}
