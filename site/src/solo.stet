// The flick that's heard by itself. It's a step and a pitch, and not a place in the plan, so it
// outlasts any search. It's no part of the piece, so it isn't saved, shared or undone.
import ./rules/echoes { Flick }

pub var flick: Flick? = none

pub fn toggle(pressed: Flick) {
  @flick = if @flick == pressed { none } else { pressed }
}

pub fn end() { @flick = none }

// Whether a loop of this many steps would leave out the solo's step.
pub fn is_beyond(steps: Int) -> Bool { @flick is some(soloed) and soloed.step >= steps }

pub fn mutes(other: Flick) -> Bool { @flick is some(soloed) and soloed != other }
