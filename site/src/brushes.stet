// What a press on the grid does.
import ./history

pub table Brush | label: Str    | hint: Str {
  draw          | "Draw"        | "Click or drag to draw. Press a step's number to keep it silent."
  pin           | "Pin a flick" | "Press a cell to pin a flick there, or to unpin it."
  ban           | "Ban a note"  | "Press a cell to ban its note, or to lift its ban."
}

pub var brush = Brush.draw

pub fn pick(choice: Brush) { @brush = choice }

// Another piece, such as the empty one that Clear begins, is ready to be drawn on.
task start_by_drawing {
  restart on history.opening

  @brush = :draw
}
