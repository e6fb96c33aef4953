// The kind of window that the page is in, and whether it can be measured. A test that measures
// anything has to run in Chromium, which is far slower.

// Only a test says no, so that it can stay in the simulated browser.
pub port Layout {
  can_be_measured() -> Bool
}

pub data BrowserLayout {}

pub BrowserLayout is Layout {
  fn can_be_measured(self) -> Bool { true }
}

var size = Window.size()

// There's height for all of the notebook's parts at once.
pub live is_tall = @size.1 >= 900

task follow_window {
  loop {
    await Window.wait_for(["resize"])
    @size = Window.size()
  }
}
