// The flick that's heard by itself. It's a step and a pitch, and not a place in the plan, so it
// outlasts any search. It's no part of the piece, so it isn't saved, shared or undone.
import ./rules/echoes { Flick }

pub var flick: Flick? = none

pub fn toggle(pressed: Flick) {
  @flick = if @flick == pressed { none } else { pressed }
}

pub fn end() { @flick = none }

pub fn mutes(other: Flick) -> Bool { @flick is some(soloed) and soloed != other }
