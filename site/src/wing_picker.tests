import test_tabs { BoundingBox, BrowserTab, css, role }
import ./hands { Hand }
import ./helpers { is_within, open_page, open_window, resume }
import ./plans { wings }

with test_tabs

// The look paints the arrow within this many pixels of the picker's end.
const arrow_reach = 22.0

fn expect_name_fits(tab: BrowserTab) {
  expect not tab.overflows_horizontally(css("button"))
  picker = tab.bounding_box(css(".picker"))
  name = tab.bounding_box(css(".picker > *"))
  expect is_within(name, BoundingBox { ..picker, width: picker.width - arrow_reach })
  expect not tab.bounding_boxes(css(".tools > .icon")).any(it => it.overlaps(picker))
}

test "on a phone and a tablet, each wing's name stays inside the picker, and the list has it whole" {
  set_time_limit(120s)
  (width, height) = each((320, 568), (1024, 768))
  tab = open_window(:finger, width, height)
  for wing in wings {
    tab.click("Wing")
    expect tab.has_text(role(:option, wing.name), wing.name)
    expect not tab.overflows_horizontally(css("[role=listbox], [role=option], .choice"))
    expect is_within(tab.bounding_box(css("[role=listbox]")), tab.bounding_box(css("html")))
    tab.click(wing.name)
    expect tab.texts(css(".picker")) == [wing.name]
    expect_name_fits(tab)
  }
}

test "in every wing and window, no button's words spill out, and the name is clear of the arrow" {
  set_time_limit(240s)
  tab = open_page(hand: each(Hand.finger, Hand.mouse))
  tab.set_reduced_motion(true)
  for wing in wings {
    resume(tab, wing.name, "")
    for window in [(320, 568), (368, 640), (412, 800), (568, 320), (832, 512), (1400, 900)] {
      tab.resize(window.0, window.1)
      expect_name_fits(tab)
    }
  }
}
