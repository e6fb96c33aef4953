// The buttons that begin a second try, show its way, or leave it.
import ./guest_book
import ./steering { Move, steer }
import ./trying
import ./walking

// The button may be about to go, and on a phone the drawing may have been scrolled away.
action focus_drawing() {
  restart if running

  await next_draw()
  Window.focus("stage")
}

fn press(move: Move) {
  if not steer(move) { return }
  guest_book.close()
  focus_drawing()
}

// This is how a try's welcome closes. It isn't a Move, since any press may close a dialog.
pub fn leave_from_welcome() {
  trying.leave()
  focus_drawing()
}

pub view TryAgain(number: Size, ...button) {
  <button disabled={walking.is_walking} on.click={press(:begin_try(number))} ...>
    "Try again"
  </button>
}

pub view TryButtons(number: Size) {
  <div class="try-buttons" role="group" aria-label="This try">
    <button class="small" disabled={walking.is_walking} on.click={press(:begin_try(number))}>
      "Start again"
    </button>
    <button class="small" disabled={walking.is_walking} on.click={press(:show_the_way)}>
      "Show me"
    </button>
    <button class="small" disabled={walking.is_walking} on.click={press(:leave_try)}>
      "Back to my walk"
    </button>
  </div>
}
