// What a press on a mark in a lane does. A mark may be beyond the grid, where no brush reaches.
import widgets/toasts
import ./rules/phrase { Note }
import ./studio

pub type Act = toggle_ban(Note)

pub fn label(act: Act) -> Str {
  match act {
    :toggle_ban(note) => if studio.phrase.bans.has(note) { "Lift the ban" } else { "Ban it" }
  }
}

pub fn perform(act: Act) {
  var phrase = studio.phrase
  match act {
    :toggle_ban(note) => phrase.toggle_ban(note)
  }

  studio.set_phrase(phrase)
}

// A tap is how a finger asks for a mark's story, so it only offers the act.
pub action offer(story: Text, act: Act) {
  restart if running

  if await toasts.show_with_button(story, label(act)) { perform(act) }
}

// An offer is about the piece as it was, and might do the opposite of what it says to another.
task withdraw {
  restart on studio.piece

  offer.stop()
}
