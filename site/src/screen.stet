// The kind of window that the page is in. Views measure themselves only in the kinds that need it,
// since a test that measures anything has to run in Chromium, which is far slower.

var size = Window.size()

// There's height for all of the notebook's parts at once.
pub live is_tall = @size.1 >= 900

// These are the sizes at which style.css puts the notebook below the drawing.
pub live is_small = @size.0 < 832 or @size.1 < 512

task follow_window {
  loop {
    await Window.wait_for(["resize"])
    @size = Window.size()
  }
}
