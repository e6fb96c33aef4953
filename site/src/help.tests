import test_tabs { css }
import ./helpers { altimeter, open_page, open_window, shows_title }

with test_tabs

test "she doesn't walk while the help is open" {
  tab = open_page()
  tab.click("How to play")
  tab.press("up")
  tab.click("Close")
  expect tab.is_disabled("Stop") and altimeter(tab) == "0 = 0 up − 0 down"
}

test "on a phone, the help opens at its beginning" {
  tab = open_window(:mouse, 375, 600)
  tab.click("How to play")
  expect shows_title(tab)
}

test "the help explains each button for tries" {
  tab = open_page()
  tab.click("How to play")
  for button in ["Guest book", "Try again", "Start again", "Back to my walk", "Show me"] {
    expect tab.has_text(css("dialog"), button)
  }
}

test "the help explains each button for a room of her own" {
  tab = open_page()
  tab.click("How to play")
  for button in ["Find a room", "Directions", "Forget it"] {
    expect tab.has_text(css("dialog"), button)
  }
}
