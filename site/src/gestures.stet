// A gesture is one pointer's drag on one control. It works on a draft of the piece, so a whole
// gesture is one step to undo, and one that's interrupted leaves nothing behind. While it goes on,
// nothing else edits the piece.
import ./history
import ./rules/piece { Piece }

pub type Control = grid | wand | tempo

type Gesture { control: Control, pointer: Int, draft: Piece }

var gesture: Gesture? = none

// What the piece will be if the gesture is finished.
pub live draft = @gesture?.draft
pub live is_active = @gesture is not none

// Returns false if the press isn't the main button's, or another pointer is in a gesture.
pub fn begin(control: Control, event: PointerEvent) -> Bool {
  if event.button != 0 { return false }

  // If this pointer's last gesture is still going on, it was let go where the page couldn't see.
  finish(event.id)
  if @is_active { return false }
  @gesture = Gesture { control, pointer: event.id, draft: history.piece }
  true
}

// This turns false if the gesture is ended by something else, such as Undo.
pub fn is_dragging(control: Control, pointer: Int) -> Bool {
  @gesture is some(held) and held.control == control and held.pointer == pointer
}

pub fn preview(take next: Piece) {
  if @gesture is some(held) and held.draft != next { @gesture = Gesture { ..held, draft: next } }
}

pub fn finish(pointer: Int) {
  if @gesture?.pointer != pointer { return }
  if @gesture.take() is some(ended) { history.revise(ended.draft) }
}

pub fn cancel(pointer: Int) {
  if @gesture?.pointer == pointer { cancel_any() }
}

pub fn cancel_any() { @gesture = none }
