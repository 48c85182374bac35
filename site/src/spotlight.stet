// The flick that's being pointed at, which every lane picks out by dimming the others.
import ./studio

var flick: Int? = none

pub fn shine_on(index: Int?) { @flick = index }

pub fn is_dimmed(index: Int) -> Bool { @flick is some(lit) and lit != index }

// A new plan numbers its flicks afresh, and may have removed the mark that was under the pointer.
task forget {
  restart on studio.plan

  @flick = none
}
