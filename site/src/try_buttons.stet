// The buttons that begin a second try, show its way, or leave it.
import ./guest_book
import ./journey
import ./presses

// The button may be about to go, and on a phone the drawing may have been scrolled away.
action focus_drawing() {
  restart if running

  await next_draw()
  Window.focus("stage")
}

fn begin(number: Size) {
  if presses.is_stray { return }
  guest_book.close()
  journey.begin_try(number)
  focus_drawing()
}

fn show_the_way() {
  if presses.is_stray { return }
  journey.show_the_way()
  focus_drawing()
}

pub fn go_back() {
  journey.leave_try()
  focus_drawing()
}

pub view TryAgain(number: Size, ...button) {
  <button disabled={journey.is_walking} on.click={begin(number)} ...>"Try again"</button>
}

pub view TryButtons(number: Size) {
  <div class="try-buttons" role="group" aria-label="This try">
    <button class="small" disabled={journey.is_walking} on.click={begin(number)}>
      "Start again"
    </button>
    <button class="small" disabled={journey.is_walking} on.click={show_the_way()}>"Show me"</button>
    <button
      class="small"
      disabled={journey.is_walking}
      on.click={if not presses.is_stray { go_back() }}
    >
      "Back to my walk"
    </button>
  </div>
}
