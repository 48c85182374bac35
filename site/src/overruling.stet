// What a press on a mark in a lane does. A mark may be beyond the grid, where no brush reaches.
import widgets/toasts
import ./rules/echoes { Flick }
import ./rules/phrase { Note, Phrase, max_pins }
import ./studio

pub type Act = toggle_ban(Note) | toggle_pin(Flick)

pub fn label(act: Act) -> Str {
  match act {
    :toggle_ban(note) => if studio.phrase.bans.has(note) { "Lift the ban" } else { "Ban it" }
    :toggle_pin(flick) => if studio.phrase.pins.has(flick) { "Unpin it" } else { "Pin it" }
  }
}

pub fn toggle_pin(flick: Flick, edit phrase: Phrase) {
  if not phrase.toggle_pin(flick) {
    toasts.show("A piece can have {max_pins} pins. Unpin one to make room for another.")
  }
}

pub fn perform(act: Act) {
  var phrase = studio.phrase
  match act {
    :toggle_ban(note) => phrase.toggle_ban(note)
    :toggle_pin(flick) => toggle_pin(flick, edit phrase)
  }

  studio.set_phrase(phrase)
}

// A tap is how a finger asks for a mark's story, so it only offers the act.
pub action offer(story: Text, act: Act) {
  restart if running

  if await toasts.show_with_button(story, label(act)) { perform(act) }
}

// An offer is about the piece as it was, and might do the opposite of what it says to another.
task withdraw {
  restart on studio.piece

  offer.stop()
}
