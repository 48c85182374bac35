// The search turned round: given a phrase, which wand would suit it?
//
// A useful repeat is a hop that the phrase often makes from one note to another. So this grows
// wands a repeat at a time out of the commonest hops, and tries each with a hasty search.
import ./phrase { Phrase }
import ./piece { Piece }
import ./pins { awake_pins, is_awake, why_resting }
import ./plan { Plan }
import ./search { Aim, beats, best_within, find_plans, misses_are_few, usual_effort }
import ./wand { Delay, Wand, longest_delay, max_delays, widest_shift }

const hops_tried = 24
const wands_kept = 8
const hasty_effort = 200

// A repeat, measured from the release and not from the flick.
type Hop { steps: Int, shift: Int }

// `hops` holds positions in the list of common hops, in order.
type Trial { hops: List<Int>, wand: Wand, burden: Int }

// The plan that the page would show for the piece with this wand.
spec fn shown_with(piece: Piece, wand: Wand) -> Plan {
  best_within(find_plans(piece.phrase, wand, piece.aim), piece.flick_limit)
}

spec fn keeps_pins_awake(piece: Piece, wand: Wand) -> Bool {
  every pin in piece.phrase.pins {
    not is_awake(pin, piece.wand, piece.phrase, piece.aim)
      or is_awake(pin, wand, piece.phrase, piece.aim)
  }
}

// Returns a wand that suits the piece better than its own does, if one is found.
pub fn better_wand(piece: Piece) -> Wand? {
  // By the player's own aim, the new wand misses less, or as much with fewer flicks.
  claim if result is some(wand) {
    (before, after) = (shown_with(piece, piece.wand), shown_with(piece, wand))
    beats(after, before, piece.aim)
      or (not beats(before, after, piece.aim) and after.flicks.size < before.flicks.size)
  }

  claim if result is some(wand) { keeps_pins_awake(piece, wand) }

  hops = common_hops(piece.phrase)
  own = plan_with(piece, piece.wand, usual_effort)
  proof misses_are_few(own)
  var best: Wand? = none, least = burden(own, piece.aim)
  var stems: List<List<Int>> = [[]]
  for _ in 1..max_delays {
    trials = grow(stems, hops, piece)
    leader = trials.first() else break
    plan = plan_with(piece, leader.wand, usual_effort)
    proof misses_are_few(plan)  // So comparing costs is comparing by the aim.
    if piece.aim.cost_of(plan) <= piece.aim.cost_of(own) and burden(plan, piece.aim) < least {
      (best, least) = (leader.wand, burden(plan, piece.aim))
    }

    stems = trials.map(trial => trial.hops)
  }

  best
}

fn plan_with(piece: Piece, wand: Wand, effort: Int) -> Plan {
  best_within(find_plans(piece.phrase, wand, piece.aim, effort), piece.flick_limit)
}

// How badly a wand's plan suits the piece. The aim weighs the misses, and one outweighs a flick.
fn burden(plan: Plan, aim: Aim) -> Int { 3 * aim.cost_of(plan) + 2 * plan.flicks.size }

fn common_hops(phrase: Phrase) -> List<Hop> {
  var counts = Map<Hop, Int>()
  for from in phrase.notes {
    for to in phrase.notes {
      hop = Hop {
        steps: (to.step - from.step).floor_mod(phrase.steps),
        shift: to.pitch - from.pitch,
      }

      if 0 < hop.steps < longest_delay and hop.shift.abs() <= widest_shift {
        counts.get_or_insert(hop, 0) += 1
      }
    }
  }

  var hops = counts.keys().sorted_by(hop => (-(counts.get(hop) else 0), hop.steps, hop.shift))
  hops.truncate(hops_tried)
  hops
}

// The best wands that add one hop to one of the stems, with the best of all first. None puts an
// awake pin to rest.
fn grow(stems: [List<Int>], hops: [Hop], piece: Piece) -> List<Trial> {
  claim every trial in result { keeps_pins_awake(piece, trial.wand) }

  awake = awake_pins(piece.phrase, piece.wand, piece.aim)
  var trials = List<Trial>(), seen = Set<List<Int>>()
  for stem in stems {
    for added in 0..hops.size {
      chosen = (stem + [added]).sorted()
      if stem.has(added) or not seen.add(chosen) { continue }
      wand = wand_with(chosen.map(index => hops[index]), piece.wand.delays[0].steps)
      if awake.any(pin => why_resting(pin, wand, piece.phrase, piece.aim) is not none) { continue }
      plan = plan_with(piece, wand, hasty_effort)
      trials.push(Trial { hops: chosen, wand, burden: burden(plan, piece.aim) })
    }
  }

  // Of two wands that do equally well, the shorter is easier to follow.
  trials.sort_by(trial => (trial.burden, trial.wand.last_delay()))
  trials.truncate(wands_kept)
  trials
}

// The release stays as late as it was, unless the hops need the room.
fn wand_with(hops: [Hop], lateness: Int) -> Wand {
  release = min(lateness, longest_delay - (hops.map(hop => hop.steps).max() else 0))
  in_order = hops.sorted_by(hop => (hop.steps, hop.shift))
  repeats = in_order.map(hop => Delay { steps: release + hop.steps, shift: hop.shift })
  Wand.from([Delay { steps: release }] + repeats) else panic("different hops make a wand")
}
