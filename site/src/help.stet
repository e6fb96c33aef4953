// How to play.
import icons { Icon }
import widgets/dialog
import widgets/shortcuts
import ./controls

// This is over the drawing until she first moves, or it's closed.
pub view FirstTip(children: view()) {
  <p class="first-tip">
    <b>"Click a landing to walk there."</b>
    <span class="wide-only">
      " Go all the way round a courtyard, and you'll be back where you began, but perhaps not at "
      "the same height."
    </span>
    <span class="narrow-only">" Try going round a courtyard."</span>
    children()
  </p>
}

pub view HelpButton() {
  var is_open = false

  <button
    class="icon ghost"
    aria-label="How to play"
    data-tip="How to play"
    on.click={@is_open = true}
  >
    <Icon name={icons.circle_question_mark}/>
  </button>
  if @is_open {
    <dialog.Dialog aria-label="About the building" on.close={@is_open = false}>
      // If the focus began at Close, a small window would open the help scrolled to its end.
      <h2 tabindex="-1" autofocus>"About the building"</h2>
      <p>
        "The builders read some plans upside down, and now certain stairs climb all the way round to "
        "where they started. The stones are the same after each lap, but you're on another floor, "
        "with its own weather and its own residents."
      </p>
      <p>
        "Your altitude is the steps that you've climbed minus those that you've descended. To answer "
        "an invitation, come to the right door at the right altitude. Learn what each circuit does, "
        "and combine them: +7 and −5 make +2. The fewest flights earn a star."
      </p>
      <p>
        "The letter counts your flights, and the “Guest book” lists the invitations that you've "
        "answered, with your best count for each. “Try again” puts you where an invitation began, "
        "while your own walk waits. You keep what you find, and never lose a star."
      </p>
      <p>
        "During a try, stand still to choose “Start again”, “Back to my walk” or “Show me”. That "
        "walks a shortest way for you to watch, and earns nothing, so start again to walk it yourself."
      </p>
      <p>
        "To see who lives somewhere, choose “Find a room” by the map, and give a tower and an altitude. "
        "The map rings it in blue until you walk there. “Directions” gives the laps, and “Forget it” "
        "drops the room. It isn't saved, and the flights still count toward your invitation."
      </p>
      <p>"Click a landing or a tower to walk there. Drag to pan, and scroll or pinch to zoom."</p>
      <shortcuts.Sheet commands={controls.commands}/>
      <footer><button class="primary" on.click={@is_open = false}>"Close"</button></footer>
    </dialog.Dialog>
  }
}
