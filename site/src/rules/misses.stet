// Why a drawn note is missing from a plan.
import ./echoes { flicks_reaching, is_walled_off }
import ./phrase { Note }
import ./plan { Plan }
import ./search { max_flicks }

// With `needs_flick`, `strays` is the fewest that one more flick would add.
pub type Absence = silenced | banned | out_of_flicks | needs_flick(strays: Int)

pub fn why_missing(missing: Note, plan: Plan) -> Absence {
  // Another flick is suggested just when the search may add one. The silent steps are blamed
  // just when they rule out every flick, and the bans when they rule out all that are left.
  spec is_silenced = is_walled_off(missing, plan.wand, plan.phrase)
  spec is_in_reach = not flicks_reaching(missing, plan.wand, plan.phrase).is_empty()
  claim (result is :needs_flick(_)) == (is_in_reach and plan.flicks.size < max_flicks)
  claim (result == :silenced) == (is_silenced and not is_in_reach)
  claim (result == :banned) == not (is_silenced or is_in_reach)

  extra_strays = flicks_reaching(missing, plan.wand, plan.phrase).map(extra => {
    notes = Set.of(extra.notes(plan.wand, plan.phrase.steps))
    notes.count(it => not plan.phrase.notes.has(it) and not plan.strays.has(it))
  })

  match extra_strays.min() {
    none if is_walled_off(missing, plan.wand, plan.phrase) => :silenced
    none => :banned
    _ if plan.flicks.size >= max_flicks => :out_of_flicks
    some(count) => :needs_flick(count)
  }
}
