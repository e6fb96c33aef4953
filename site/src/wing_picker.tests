import test_tabs { css }
import ./helpers { open_touch_screen }
import ./plans { wings }

with test_tabs

test "on a phone and a tablet, each wing's name stays inside the picker" {
  set_time_limit(120s)
  (width, height) = each((320, 568), (1024, 768))
  tab = open_touch_screen()
  tab.resize(width, height)
  for wing in wings {
    tab.click("Wing")
    tab.click(wing.name)
    expect tab.texts(css(".picker")) == [wing.name]
    expect not tab.overflows_horizontally(css(".picker"))
  }
}
