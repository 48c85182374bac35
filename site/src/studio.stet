// The piece that's being worked on, and the plan that follows from it.
import ./rules/examples { examples }
import ./rules/search { find_plans }

pub var piece = examples[0].piece

pub live phrase = @piece.phrase
pub live wand = @piece.wand
pub live aim = @piece.aim
pub live scale = @piece.scale

// The plans are derived and never stored, so they can't be for an older phrase or wand.
pub live plans = find_plans(@phrase, @wand, @aim)
pub live plan = @plans[@plans.size - 1]
