// What a press on the grid does.
import widgets/toasts
import ./history
import ./overruling
import ./rules/echoes { Flick }
import ./rules/phrase { Note, Phrase }
import ./rules/stroke { Stroke }

pub table Brush | label: Str    | hint: Str {
  draw          | "Draw"        | "Click or drag to draw. Press a step's number to keep it silent."
  pin           | "Pin a flick" | "Press a cell to pin a flick there, or to unpin it."
  ban           | "Ban a note"  | "Press a cell to ban its note, or to lift its ban."
}

pub var brush = Brush.draw

pub fn pick(choice: Brush) { @brush = choice }

// Uses the brush on one cell. Only drawing begins a stroke, which a drag can carry on.
pub fn apply(cell: Note, edit phrase: Phrase) -> Stroke? {
  match @brush {
    :draw => {
      if phrase.silent_steps.has(cell.step) {
        toasts.show("Step {cell.step + 1} is silent. Press its number to allow notes there.")
      }

      return Stroke.begin(edit phrase, cell)
    }
    :pin => overruling.toggle_pin(Flick.at(cell), edit phrase)
    :ban => phrase.toggle_ban(cell)
  }

  none
}

// Another piece, such as the empty one that Clear begins, is ready to be drawn on.
task start_by_drawing {
  restart on history.opening

  @brush = :draw
}
