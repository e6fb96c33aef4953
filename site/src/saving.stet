// The diary, as the browser keeps it for all of the page's tabs.
import storage
import ./diary { Diary, Tries }
import ./journey
import ./plans { wings }
import ./visit { Visit }
import ./wing { Wing }

live saved = storage.slot("diary", Diary {}, on.outside_change: journey.follow_the_diary())

// Whether this tab's latest save failed, for any reason.
pub live is_unsaved = @saved.has_failed

pub fn visit_to(wing: Wing) -> Visit { @saved.value.visit_to(wing) }

// Her visit to the wing that was chosen last.
pub fn latest_visit() -> Visit {
  visit_to(wings.first_where(it => it.name == @saved.value.wing) else wings[0])
}

// Returns false, and saves nothing, if another tab has saved something that this one hadn't heard.
pub fn save(visit: Visit) -> Bool {
  (known, name) = (@saved.value, visit.wing.name)
  (trail, tries) = (diary.spell(visit.own.walk.history), diary.tries_of(visit))
  @saved.change(newest => {
    if newest != known { return false }
    newest.trails[name] = trail
    newest.tries[name] = tries
    true
  })
}

pub fn choose_wing(name: Str) { @saved.change(it => it.wing = name) }

pub fn erase_wing(name: Str) {
  @saved.change(it => {
    it.trails[name] = ""
    it.tries[name] = Tries {}
  })
}
