// The keyboard's shortcuts.
import widgets/shortcuts { Command }
import ./brushes { Brush }
import ./player
import ./solo
import ./studio

pub type Shortcut = play | toggle_echoes | end_solo | pick(Brush) | undo | redo

pub const commands: List<Command<Shortcut>> = [
  Command { id: :play, label: "Play or stop", keys: "space" },
  Command { id: :play, label: "Play or stop, while tabbing", keys: "p" },
  Command { id: :toggle_echoes, label: "Echoes on or off", keys: "e" },
  Command { id: :end_solo, label: "End the solo", keys: "s" },
  Command { id: :pick(:draw), label: "Draw", keys: "d" },
  Command { id: :pick(:pin), label: "Pin a flick", keys: "f" },
  Command { id: :pick(:ban), label: "Ban a note", keys: "b" },
  Command { id: :undo, label: "Undo", keys: "mod+z" },
  Command { id: :redo, label: "Redo", keys: "mod+shift+z" },
]

var listener = shortcuts.Listener()

// Someone who has clicked a note expects Space to play, but someone who has tabbed to a button
// expects Space to press it.
pub var is_tabbing = false

pub fn notice_pointer() { @is_tabbing = false }

// F8 goes to a notice's button, and this page doesn't hear that key.
fn is_on_notice() -> Bool { not Window.find(".toast button:focus", "").is_empty() }

// The list is closed, since an open one keeps its keys to itself.
fn is_own_letter_on_select(event: KeyEvent) -> Bool {
  commands.any(command => command.keys == event.key.lower_ascii())
    and not (event.ctrl or event.alt or event.meta)
    and not Window.find("select:focus", "").is_empty()
}

pub fn press(event: KeyEvent) {
  if event.key == "Tab" { @is_tabbing = true }
  if event.key == " " and (@is_tabbing or is_on_notice()) { return }

  // A dialog keeps its keys to itself, but a menu doesn't.
  if not Window.find("[role=menu]", "role").is_empty() { return }

  // The listener takes a select for a text field, and would let it choose an option by any letter.
  is_ours = is_own_letter_on_select(event)
  if is_ours { event.prevent_default() }
  in_text_field = event.in_text_field and not is_ours
  shortcut = @listener.press(KeyEvent { ..event, in_text_field }, commands) else return
  match shortcut {
    :play | :toggle_echoes if event.repeat => {}
    :play => player.play_or_stop()
    :toggle_echoes => player.toggle_echoes()
    :end_solo => solo.end()
    :pick(brush) => brushes.pick(brush)
    :undo => studio.undo()
    :redo => studio.redo()
  }
}
