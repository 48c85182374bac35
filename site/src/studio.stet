// The piece that's being worked on, its history, and the plan that follows from it.
import extra/undo { History }
import widgets/toasts
import ./keeping
import ./rules/examples { examples }
import ./rules/phrase { LoopLength, Phrase }
import ./rules/piece { Piece, Tempo }
import ./rules/pins { resting_pins }
import ./rules/scale { Scale }
import ./rules/search { Aim, FlickLimit, best_within, find_plans }
import ./rules/shelf { Entry }
import ./rules/wand { Wand }
import ./rules/words
import ./solo

// `opening` goes up whenever another piece is opened, so versions that share it are of one piece.
// `id` is that of the piece's own entry in the Spellbook, which it may not have made yet.
type Version { piece: Piece, opening: Int, id: Int }

fn Version.entry(self) -> Entry { keeping.entry_for(@id, @piece) }

// When the page opens on the last piece, that counts as picking it.
fn first_version() -> Version {
  last = keeping.last_piece() else examples[0].piece
  Version { piece: last, opening: 0, id: keeping.id_of(last) }
}

var kept = first_version()
var history = History<Version>.new()

pub type Control = grid | wand | tempo

// One pointer's drag on one control. `draft` is what the piece will be if it's finished. So a whole
// gesture is one step to undo, and one that's interrupted leaves nothing behind. While it goes on,
// nothing else edits the piece.
type Gesture { control: Control, pointer: Int, draft: Piece }

var gesture: Gesture? = none

// Loop lengths that are chosen one after another count as one choice of the last. So each is made
// from the `start`, which goes in the history when the run ends. `place` is where that was listed.
type LengthRun { start: Version, place: Size? }

var length_run: LengthRun? = none

pub live piece = @gesture?.draft else @kept.piece
pub live opening = @kept.opening
pub live is_in_gesture = @gesture is not none
pub live can_undo = @length_run is not none or @history.can_undo()
pub live can_redo = @length_run is none and @history.can_redo()

pub live phrase = @piece.phrase
pub live wand = @piece.wand
pub live aim = @piece.aim
pub live scale = @piece.scale

// The plans are derived and never stored, so they can't be for an older phrase or wand.
pub live plans = find_plans(@phrase, @wand, @aim)
pub live plan = best_within(@plans, @piece.flick_limit)
pub live resting = resting_pins(@phrase, @wand, @aim)

// The proofs are about a plan's own phrase and wand, so these check that it's the player's plan.
tested claim @plan.phrase == @piece.phrase and @plan.wand == @piece.wand

tested claim if @piece.flick_limit is some(limit) {
  @plan.flicks.size <= limit or @plan.flicks.all(flick => @phrase.pins.has(flick))
}

tested claim if @piece.aim == :no_strays { @plan.strays.is_empty() }
tested claim @phrase.pins.all(pin => @plan.flicks.has(pin) != @resting.any(it => it.pin == pin))
tested claim if solo.flick is some(flick) { flick.step < @phrase.steps }

// A solo doesn't outlast its piece or its step.
fn end_lost_solo(before: Version) {
  is_cut = solo.flick is some(flick) and flick.step >= @kept.piece.phrase.steps
  if is_cut or before.opening != @kept.opening { solo.end() }
}

pub fn end_length_run() {
  if @length_run.take() is some(ended) { @history.record(ended.start) }
}

// Makes a step that can be undone, and drops any gesture. Returns false if nothing changed.
fn step_to(take next: Version) -> Bool {
  @gesture = none
  if next != @kept { end_length_run() }
  if next.piece == @kept.piece {
    // It may be another piece that only looks the same.
    @kept.id = next.id
    return false
  }

  @history.record(replace(edit @kept, next))
  true
}

// What follows each change, and each Undo or Redo.
fn settle(before: Version) {
  end_lost_solo(before)
  edited_from: Entry? = if before.opening == @kept.opening { before.entry() } else { none }
  keeping.save(@kept.id, @kept.piece, edited_from)
}

fn change(take next: Piece) {
  if @is_in_gesture { return }
  before = @kept
  if step_to(Version { ..before, piece: next }) { settle(before) }
}

// This ends a solo even if it changes nothing, as when an empty grid is cleared.
fn open(id: Int, take other: Piece) {
  solo.end()
  before = @kept
  if step_to(Version { piece: other, opening: before.opening + 1, id }) { settle(before) }
}

// A new piece has no entry until it's edited, even if it's just like a listed one.
pub fn open_new(take other: Piece) { open(keeping.new_id(), other) }
pub fn open_listed(take own: Piece) { open(keeping.id_of(own), own) }

// Shows someone else's piece. Until it's changed, the next visit still opens on the player's.
pub fn visit(take shared: Piece) {
  solo.end()
  _ = step_to(Version { piece: shared, opening: @kept.opening + 1, id: keeping.new_id() })
}

// In the middle of a gesture, this takes back only the gesture.
pub fn undo() {
  if @gesture.take() is not none { return }
  end_length_run()
  before = @kept
  if @history.undo(edit @kept) { settle(before) }
}

pub fn redo() {
  before = @kept
  if not @is_in_gesture and @can_redo and @history.redo(edit @kept) { settle(before) }
}

// Returns false if the press isn't the main button's, or another pointer is in a gesture.
pub fn begin_gesture(control: Control, event: PointerEvent) -> Bool {
  if event.button != 0 { return false }

  // If this pointer's last gesture is still going on, it was let go where the page couldn't see.
  end_gesture(event.id, true)
  if @is_in_gesture { return false }
  @gesture = Gesture { control, pointer: event.id, draft: @kept.piece }
  true
}

// This turns false if the gesture is ended by something else, such as Undo.
pub fn is_dragging(control: Control, pointer: Int) -> Bool {
  @gesture is some(held) and held.control == control and held.pointer == pointer
}

fn preview(take next: Piece) {
  if @gesture is some(held) and held.draft != next { @gesture = Gesture { ..held, draft: next } }
}

pub fn preview_phrase(take next: Phrase) { preview(Piece { ..@piece, phrase: next }) }
pub fn preview_wand(take next: Wand) { preview(Piece { ..@piece, wand: next }) }
pub fn preview_tempo(tempo: Tempo) { preview(Piece { ..@piece, tempo }) }

pub fn end_gesture(pointer: Int, is_kept: Bool) {
  if @gesture?.pointer != pointer { return }
  if @gesture.take() is some(ended) and is_kept { change(ended.draft) }
}

pub fn toggle_silence(step: Int) {
  var next = @piece
  next.phrase.toggle_silence(step)
  change(next)
}

pub fn set_phrase(take next: Phrase) { change(Piece { ..@piece, phrase: next }) }
pub fn set_wand(take next: Wand) { change(Piece { ..@piece, wand: next }) }
pub fn set_tempo(tempo: Tempo) { change(Piece { ..@piece, tempo }) }
pub fn set_aim(next: Aim) { change(Piece { ..@piece, aim: next }) }
pub fn limit_flicks(limit: FlickLimit?) { change(Piece { ..@piece, flick_limit: limit }) }
pub fn set_scale(next: Scale) { change(Piece { ..@piece, scale: next }) }

// This begins a new piece, so the one that was on the grid keeps its place in the Spellbook.
pub fn clear_phrase() {
  open_new(Piece { ..@kept.piece, phrase: Phrase(@phrase.steps), flick_limit: none })
}

pub fn set_loop_length(steps: LoopLength) {
  if @is_in_gesture or steps == @phrase.steps { return }
  before = @kept
  ongoing = @length_run else LengthRun { start: before, place: keeping.place_of(before.entry()) }
  LengthRun { start, place } = ongoing
  @kept.piece.phrase = start.piece.phrase.resized(steps)
  settle(before)

  // A run that comes back to its start has changed nothing.
  @length_run = if @kept == start { none } else { copy ongoing }
  if @length_run is none { keeping.move_back(start.entry(), place) }

  if words.cut_off(start.piece.phrase, steps) is some(things) {
    toasts.show("That cut off {things}, which Undo will bring back.")
  }
}
