// The flick that's being pointed at, which every lane picks out by dimming the others.
import ./rules/echoes { Flick }
import ./solo
import ./studio

var flick: Int? = none

pub fn shine_on(index: Int?) { @flick = index }

pub fn is_dimmed(index: Int) -> Bool { @flick is some(lit) and lit != index }

// In the lanes of flicks and echoes, a solo has the spotlight while no flick is pointed at.
pub fn is_dimmed_in_lane(index: Int, shown: Flick) -> Bool {
  if @flick is none { solo.mutes(shown) } else { is_dimmed(index) }
}

// A new plan numbers its flicks afresh, and may have removed the mark that was under the pointer.
task forget {
  restart on studio.plan

  @flick = none
}
