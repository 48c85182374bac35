// The piece on the grid, and the versions that Undo and Redo lead to.
import extra/undo { History }
import ./piece { Piece }

// A version has two identities, and neither can stand in for the other.
//
// `id` names the piece's own entry in the Spellbook, which it may not have made yet. It's saved, so
// other tabs share it.
//
// `opening` goes up whenever another piece comes onto the grid, so a step between two versions is
// an edit just if they share it. The id can't tell that. Picking a row that matches the grid
// changes the id without a step, and picking another tab's version of this piece is a step that
// keeps the id.
pub data Version { piece: Piece, id: Int, opening: Int }

// The versions are frozen, so a copy of a timeline shares them and is cheap.
pub type Timeline { pub readonly now: Frozen<Version>, steps: History<Frozen<Version>> }

pub fn Timeline.new(id: Int, take piece: Piece) -> Timeline {
  Timeline { now: Frozen.of(Version { piece, id, opening: 0 }), steps: History.new() }
}

pub fn Timeline.can_undo(self) -> Bool { @steps.can_undo() }
pub fn Timeline.can_redo(self) -> Bool { @steps.can_redo() }

// Each of these returns whether the piece on the grid changed.

pub fn Timeline.undo(edit self) -> Bool { @steps.undo(edit @now) }
pub fn Timeline.redo(edit self) -> Bool { @steps.redo(edit @now) }

pub fn Timeline.revise(edit self, take piece: Piece) -> Bool {
  @step_to(Version { piece, id: @now.id, opening: @now.opening })
}

pub fn Timeline.open(edit self, id: Int, take piece: Piece) -> Bool {
  if @step_to(Version { piece, id, opening: @now.opening + 1 }) { return true }

  // This one only looks the same, so there's nothing to undo, but the next edit belongs to it.
  @now.edit_value(it => it.id = id)
  false
}

fn Timeline.step_to(edit self, take next: Version) -> Bool {
  if next.piece == @now.piece { return false }
  @steps.record(replace(edit @now, Frozen.of(next)))
  true
}
