// The piece that's being worked on, the plan that follows from it, and the ways to change it.
import ./gestures
import ./history { Origin }
import ./rules/phrase { Phrase }
import ./rules/piece { Piece, Tempo }
import ./rules/pins { resting_pins }
import ./rules/scale { Scale }
import ./rules/search { Aim, FlickLimit, best_within, find_plans }
import ./rules/wand { Wand }
import ./solo

pub live piece = gestures.draft else history.piece
pub live phrase = @piece.phrase
pub live wand = @piece.wand
pub live aim = @piece.aim
pub live scale = @piece.scale

// The plans are derived and never stored, so they can't be for an older phrase or wand.
pub live plans = find_plans(@phrase, @wand, @aim)
pub live plan = best_within(@plans, @piece.flick_limit)
pub live resting = resting_pins(@phrase, @wand, @aim)

// The proofs are about a plan's own phrase and wand, so these check that it's the player's plan.
tested claim @plan.phrase == @piece.phrase and @plan.wand == @piece.wand

tested claim if @piece.flick_limit is some(limit) {
  @plan.flicks.size <= limit or @plan.flicks.all(flick => @phrase.pins.has(flick))
}

tested claim if @piece.aim == :no_strays { @plan.strays.is_empty() }
tested claim @phrase.pins.all(pin => @plan.flicks.has(pin) != @resting.any(it => it.pin == pin))
tested claim if solo.flick is some(flick) { flick.step < @phrase.steps }

fn change(take next: Piece) {
  if not gestures.is_active { history.revise(next) }
}

pub fn open(take other: Piece, origin: Origin) {
  gestures.cancel_any()
  history.open(other, origin)
}

// In the middle of a gesture, this takes back only the gesture.
pub fn undo() {
  if gestures.is_active { gestures.cancel_any() } else { history.undo() }
}

pub fn redo() {
  if not gestures.is_active { history.redo() }
}

pub fn preview_phrase(take next: Phrase) { gestures.preview(Piece { ..@piece, phrase: next }) }
pub fn preview_wand(take next: Wand) { gestures.preview(Piece { ..@piece, wand: next }) }
pub fn preview_tempo(tempo: Tempo) { gestures.preview(Piece { ..@piece, tempo }) }

pub fn toggle_silence(step: Int) {
  var next = @piece
  next.phrase.toggle_silence(step)
  change(next)
}

pub fn set_phrase(take next: Phrase) { change(Piece { ..@piece, phrase: next }) }
pub fn set_wand(take next: Wand) { change(Piece { ..@piece, wand: next }) }
pub fn set_tempo(tempo: Tempo) { change(Piece { ..@piece, tempo }) }
pub fn set_aim(next: Aim) { change(Piece { ..@piece, aim: next }) }
pub fn limit_flicks(limit: FlickLimit?) { change(Piece { ..@piece, flick_limit: limit }) }
pub fn set_scale(next: Scale) { change(Piece { ..@piece, scale: next }) }

// This begins a new piece, so the one that was on the grid keeps its place in the Spellbook.
pub fn clear_phrase() {
  open(Piece { ..history.piece, phrase: Phrase(@phrase.steps), flick_limit: none }, :fresh)
}
