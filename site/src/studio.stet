// The piece that's being worked on, the plan that follows from it, and the ways to change it.
import ./history { Origin }
import ./rules/phrase { Phrase }
import ./rules/piece { Piece, Tempo }
import ./rules/pins { resting_pins }
import ./rules/scale { Scale }
import ./rules/search { Aim, FlickLimit, best_within, find_plans }
import ./rules/wand { Wand }
import ./solo

pub type Control = grid | wand | tempo

// One pointer's drag on one control. `draft` is what the piece will be if it's finished. So a whole
// gesture is one step to undo, and one that's interrupted leaves nothing behind. While it goes on,
// nothing else edits the piece.
type Gesture { control: Control, pointer: Int, draft: Piece }

var gesture: Gesture? = none

pub live piece = @gesture?.draft else history.piece
pub live is_in_gesture = @gesture is not none

pub live phrase = @piece.phrase
pub live wand = @piece.wand
pub live aim = @piece.aim
pub live scale = @piece.scale

// The plans are derived and never stored, so they can't be for an older phrase or wand.
pub live plans = find_plans(@phrase, @wand, @aim)
pub live plan = best_within(@plans, @piece.flick_limit)
pub live resting = resting_pins(@phrase, @wand, @aim)

// The proofs are about a plan's own phrase and wand, so these check that it's the player's plan.
tested claim @plan.phrase == @piece.phrase and @plan.wand == @piece.wand

tested claim if @piece.flick_limit is some(limit) {
  @plan.flicks.size <= limit or @plan.flicks.all(flick => @phrase.pins.has(flick))
}

tested claim if @piece.aim == :no_strays { @plan.strays.is_empty() }
tested claim @phrase.pins.all(pin => @plan.flicks.has(pin) != @resting.any(it => it.pin == pin))
tested claim if solo.flick is some(flick) { flick.step < @phrase.steps }

fn change(take next: Piece) {
  if not @is_in_gesture { history.revise(next) }
}

pub fn open(take other: Piece, origin: Origin) {
  @gesture = none
  history.open(other, origin)
}

// In the middle of a gesture, this takes back only the gesture.
pub fn undo() {
  if @is_in_gesture { @gesture = none } else { history.undo() }
}

pub fn redo() {
  if not @is_in_gesture { history.redo() }
}

// Returns false if the press isn't the main button's, or another pointer is in a gesture.
pub fn begin_gesture(control: Control, event: PointerEvent) -> Bool {
  if event.button != 0 { return false }

  // If this pointer's last gesture is still going on, it was let go where the page couldn't see.
  end_gesture(event.id, true)
  if @is_in_gesture { return false }
  @gesture = Gesture { control, pointer: event.id, draft: history.piece }
  true
}

// This turns false if the gesture is ended by something else, such as Undo.
pub fn is_dragging(control: Control, pointer: Int) -> Bool {
  @gesture is some(held) and held.control == control and held.pointer == pointer
}

fn preview(take next: Piece) {
  if @gesture is some(held) and held.draft != next { @gesture = Gesture { ..held, draft: next } }
}

pub fn preview_phrase(take next: Phrase) { preview(Piece { ..@piece, phrase: next }) }
pub fn preview_wand(take next: Wand) { preview(Piece { ..@piece, wand: next }) }
pub fn preview_tempo(tempo: Tempo) { preview(Piece { ..@piece, tempo }) }

pub fn end_gesture(pointer: Int, is_kept: Bool) {
  if @gesture?.pointer != pointer { return }
  if @gesture.take() is some(ended) and is_kept { change(ended.draft) }
}

pub fn toggle_silence(step: Int) {
  var next = @piece
  next.phrase.toggle_silence(step)
  change(next)
}

pub fn set_phrase(take next: Phrase) { change(Piece { ..@piece, phrase: next }) }
pub fn set_wand(take next: Wand) { change(Piece { ..@piece, wand: next }) }
pub fn set_tempo(tempo: Tempo) { change(Piece { ..@piece, tempo }) }
pub fn set_aim(next: Aim) { change(Piece { ..@piece, aim: next }) }
pub fn limit_flicks(limit: FlickLimit?) { change(Piece { ..@piece, flick_limit: limit }) }
pub fn set_scale(next: Scale) { change(Piece { ..@piece, scale: next }) }

// This begins a new piece, so the one that was on the grid keeps its place in the Spellbook.
pub fn clear_phrase() {
  open(Piece { ..history.piece, phrase: Phrase(@phrase.steps), flick_limit: none }, :fresh)
}
