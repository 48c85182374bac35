// The piece as it's kept between gestures, and all that follows when it changes.
import ./keeping
import ./rules/examples { examples }
import ./rules/phrase { Phrase }
import ./rules/piece { Piece }
import ./rules/shelf { Place }
import ./rules/timeline { Timeline, Version }
import ./solo

// When the page opens on the last piece, that counts as picking it.
fn first_timeline() -> Timeline {
  last = keeping.last_piece() else examples[0].piece
  Timeline(keeping.id_of(last), last)
}

var timeline = first_timeline()

// This goes up with every change, so a caller can tell whether there's been one since its own.
pub var revision = 0

pub live piece = @timeline.now.piece
pub live opening = @timeline.now.opening
pub live can_undo = @timeline.can_undo()
pub live can_redo = @timeline.can_redo()

// An edit is `reverted` if it returns to a checkpoint. A piece is only `shown` if it came by a link
// or was on the grid already, and then the next visit doesn't open on it.
type Change =
  | edited(before: Frozen<Version>)
  | reverted(before: Frozen<Version>, place: Place?)
  | opened
  | shown

// Every change to the timeline ends here.
fn settle(change: Change) {
  @revision += 1
  now = @timeline.now

  // A solo doesn't outlast its piece or its step.
  if change is :opened | :shown or solo.is_beyond(now.piece.phrase.steps) { solo.end() }

  match change {
    :edited(before) => keeping.save_edit(before.value, now.value)
    :reverted(before, place) => keeping.save_reversion(before.value, now.value, place)
    :opened => keeping.remember(now.piece)
    :shown => {}
  }
}

pub fn revise(take next: Piece) {
  before = @timeline.now
  if @timeline.revise(next) { settle(:edited(before)) }
}

// Only a listed piece has an entry. Any other has none until it's edited, even if it's just like a
// listed one.
pub type Origin = fresh | listed | link

pub fn open(take other: Piece, origin: Origin) {
  id = if origin == :listed { keeping.id_of(other) } else { keeping.new_id() }
  is_changed = @timeline.open(id, other)
  settle(if is_changed and origin != :link { :opened } else { :shown })
}

pub fn undo() {
  before = @timeline.now
  if @timeline.undo() { settle(change_from(before)) }
}

pub fn redo() {
  before = @timeline.now
  if @timeline.redo() { settle(change_from(before)) }
}

fn change_from(before: Frozen<Version>) -> Change {
  if before.opening == @timeline.now.opening { :edited(before) } else { :opened }
}

// The timeline at some moment, and the place that its piece then had on the shelf.
pub type Checkpoint { timeline: Timeline, place: Place? }

pub fn checkpoint() -> Checkpoint {
  Checkpoint { timeline: @timeline, place: keeping.place_on_shelf(@timeline.now.value) }
}

pub fn Checkpoint.phrase(self) -> read Phrase { @timeline.now.piece.phrase }

// Makes this the only edit since the checkpoint, or leaves none if it's the checkpoint's own
// phrase.
pub fn revise_from(start: Checkpoint, take phrase: Phrase) {
  before = @timeline.now
  @timeline = start.timeline
  is_changed = @timeline.revise(Piece { ..start.timeline.now.piece, phrase })
  settle(if is_changed { :edited(before) } else { :reverted(before, start.place) })
}
