// The search for flicks. It only proposes them, and `Plan.new` is what holds them to the rules.
//
// Choosing the best flicks is a set cover problem, so this is a beam search. Each round adds one
// flick to each of the best drafts so far, in every useful way, and keeps the best results. An
// earlier flick that this leaves with nothing to do is dropped. The awake pins are no part of a
// draft, which only has to complete them.
import ./echoes { Flick, flicks_reaching, keeps_bans, keeps_silences }
import ./phrase { Note, Phrase, max_steps, pitch_count }
import ./pins { awake_pins, is_awake, keeps_to_notes }
import ./plan { Plan }
import ./wand { Wand, max_delays }

pub const max_flicks = 16

pub type FlickLimit = Int where 1 <= it <= max_flicks

// About how many additions a round tries. The page searches at every stroke, so it has to be quick.
pub const usual_effort = 12_000

// What to do when no flicks sound the phrase exactly. A cost of 1000 outweighs any number of the
// other kind of miss.
pub table Aim   | label: Str      | missing_cost: Int | stray_cost: Int {
  every_note    | "Every note"    | 1000              | 1
  fewest_misses | "Fewest misses" | 1                 | 1
  no_strays     | "No strays"     | 1                 | 1000
}

pub fn Aim.cost_of(self, plan: Plan) -> Int {
  plan.missing.size * @missing_cost + plan.strays.size * @stray_cost
}

// What each aim means by a better plan, without the costs that the search goes by.
pub spec fn beats(plan: Plan, other: Plan, aim: Aim) -> Bool {
  more_missing = plan.missing.size - other.missing.size
  more_strays = plan.strays.size - other.strays.size
  match aim {
    :every_note => more_missing < 0 or (more_missing == 0 and more_strays < 0)
    :fewest_misses => more_missing + more_strays < 0
    :no_strays => more_strays < 0 or (more_strays == 0 and more_missing < 0)
  }
}

// This is why a cost of 1000 is enough.
pub proof fn misses_are_few(plan: Plan) {
  claim plan.missing.size <= max_steps * pitch_count
  claim plan.strays.size <= plan.flicks.size * max_delays

  pigeonhole_in_range(
    plan.phrase.notes.keys(),
    note => note.step * pitch_count + note.pitch,
    0,
    max_steps * pitch_count,
  )
  pigeonhole(plan.strays.keys(), note => note, plan.echoes.map(echo => echo.note))
}

// This is why "No strays" can keep every awake pin, and never proposes a resting one again.
proof fn strays_come_from_flicks(plan: Plan) {
  claim plan.strays.is_empty()
    == every flick in plan.flicks { keeps_to_notes(flick, plan.wand, plan.phrase) }

  prove every f in 0..plan.flicks.size {
    every d in 0..plan.wand.delays.size {
      any echo in plan.echoes { echo.flick == f and echo.delay == d }
    }
  }

  prove every echo in plan.echoes {
    echo.note.step
        == (plan.flicks[echo.flick].step + plan.wand.delays[echo.delay].steps) % plan.phrase.steps
      and echo.note.pitch == plan.flicks[echo.flick].pitch + plan.wand.delays[echo.delay].shift
  }

  prove every echo in plan.echoes {
    plan.strays.has(echo.note) or plan.phrase.notes.has(echo.note)
  }
}

// A flick that's worth trying. Its notes are positions in `Puzzle.costs`.
type Candidate { flick: Flick, notes: List<Int> }

// `costs` says what sounding each note adds to a draft's cost, which is negative if it's wanted,
// and nothing if a pin sounds it already. `room` is how many flicks the pins leave for a draft.
type Puzzle { candidates: List<Candidate>, costs: List<Int>, room: Int }

// `chosen` holds positions in `Puzzle.candidates`, in order. `soundings` says how many of those
// flicks sound each note.
type Draft { chosen: List<Int>, soundings: List<Int>, cost: Int }

type Addition { draft: Int, candidate: Int, cost: Int }

// Returns the best plan that was found for each number of flicks, starting with the awake pins
// alone. A plan is only listed if it beats all those with fewer flicks, so the last is the best.
pub fn find_plans(phrase: Phrase, wand: Wand, aim: Aim, effort: Int = usual_effort) -> List<Plan> {
  claim result.size >= 1 and are_just_pins(result[0], aim)
  claim every plan in result { has_awake_pins(plan, aim) }
  claim every plan in result {
    identical(plan.phrase, phrase) and identical(plan.wand, wand)
  }

  claim every plan in result { plan.flicks.size <= max_flicks }
  claim if aim == :no_strays {
    every plan in result { plan.strays.is_empty() }
  }

  claim are_improving(result, aim)

  awake = awake_pins(phrase, wand, aim)
  var plans: List<Plan> = [Plan(phrase, wand, in_order(awake, []))]
  proof strays_come_from_flicks(plans[0])
  puzzle = Puzzle(plans[0], aim)
  for draft in puzzle.best_drafts(width: max(1, effort / max(1, puzzle.candidates.size))) {
    invariant plans.size >= 1 and are_just_pins(plans[0], aim)
    invariant every plan in plans { has_awake_pins(plan, aim) }
    invariant are_improving(plans, aim)  // So a plan that beats the last one beats them all.

    // A plan is judged by its own misses, so the claims don't depend on the drafts' running costs.
    plan = Plan(phrase, wand, in_order(awake, puzzle.flicks_of(draft)))
    best = plans[plans.size - 1]
    proof misses_are_few(best)
    proof strays_come_from_flicks(plan)
    if best.flicks.size < plan.flicks.size <= max_flicks and aim.cost_of(plan) < aim.cost_of(best) {
      prove aim != :no_strays or plan.strays.is_empty()
      prove every flick in plan.flicks {
        keeps_silences(flick, wand, phrase) and keeps_bans(flick, wand, phrase)
      }

      prove has_awake_pins(plan, aim)

      // The prover finds these two by itself, but only after a long search.
      prove beats(plan, best, aim)
      prove every other in plans {
        plan.flicks.size > other.flicks.size and beats(plan, other, aim)
      }

      plans.push(plan)
    }
  }

  plans
}

fn in_order(pins: [Flick], added: [Flick]) -> List<Flick> {
  claim every flick: Flick { result.has(flick) == (pins.has(flick) or added.has(flick)) }
  claim result.size == pins.size + added.size

  (pins + added).sorted()
}

spec fn are_just_pins(plan: Plan, aim: Aim) -> Bool {
  every flick: Flick {
    plan.flicks.has(flick) == is_awake(flick, plan.wand, plan.phrase, aim)
  }
}

// Whether the plan has every pin that's awake, and none that rests.
pub spec fn has_awake_pins(plan: Plan, aim: Aim) -> Bool {
  every pin in plan.phrase.pins {
    plan.flicks.has(pin) == is_awake(pin, plan.wand, plan.phrase, aim)
  }
}

// Whether each plan has more flicks than all those before it, and beats them.
spec fn are_improving(plans: [Plan], aim: Aim) -> Bool {
  every later in 0..plans.size {
    every earlier in 0..later {
      plans[later].flicks.size > plans[earlier].flicks.size
        and beats(plans[later], plans[earlier], aim)
    }
  }
}

spec fn is_within(plan: Plan, limit: FlickLimit?) -> Bool {
  if limit is some(most) { plan.flicks.size <= most } else { true }
}

// Chooses among the plans that `find_plans` returned. If even the first is over the limit, its pins
// outrank that.
pub fn best_within(plans: [Plan], limit: FlickLimit?) -> Plan {
  claim is_within(result, limit)
    or (identical(result, plans[0]) and every plan in plans { not is_within(plan, limit) })
  claim any plan in plans { identical(plan, result) }

  plans.last_where(plan => plan.flicks.size <= (limit else max_flicks)) else plans[0]
}

// What the player gets from the two together.
pub proof fn chosen_plan_suits(phrase: Phrase, wand: Wand, aim: Aim, limit: FlickLimit?) {
  spec plans = find_plans(phrase, wand, aim)
  claim if best_within(plans, limit) returns chosen {
    identical(chosen.phrase, phrase)
      and identical(chosen.wand, wand)
      and every plan in plans { not (is_within(plan, limit) and beats(plan, chosen, aim)) }
  }

  claim if best_within(plans, limit) returns chosen {
    has_awake_pins(chosen, aim) and (is_within(chosen, limit) or are_just_pins(chosen, aim))
  }

  // Someone who asks for no strays never hears a note that they didn't draw.
  claim if best_within(plans, limit) returns chosen {
    aim != :no_strays or every echo in chosen.echoes { phrase.notes.has(echo.note) }
  }
}

fn Puzzle.new(pinned: Plan, aim: Aim) -> Puzzle {
  (phrase, wand) = (pinned.phrase, pinned.wand)
  wanted = pinned.missing.keys().sorted()
  flicks = Set.of(wanted.flat_map(note => flicks_reaching(note, wand, phrase)))
  var positions = Map<Note, Int>(), candidates = List<Candidate>()
  for flick in flicks {
    var notes = Set<Int>()
    for note in flick.notes(wand, phrase.steps) {
      next_position = positions.size
      notes.add(positions.get_or_insert(note, next_position))
    }

    candidates.push(Candidate { flick, notes: notes.keys() })
  }

  var costs = positions.map((note, _) => if phrase.notes.has(note) {
    -aim.missing_cost
  } else {
    aim.stray_cost
  })

  for echo in pinned.echoes {
    if positions.get(echo.note) is some(position) { costs[position] = 0 }
  }

  Puzzle { candidates, costs, room: max_flicks - pinned.flicks.size }
}

// The best draft for each number of flicks, with the fewest first.
fn Puzzle.best_drafts(self, width: Int) -> List<Draft> {
  var beam: List<Draft> = [Draft { chosen: [], soundings: List.filled(@costs.size, 0), cost: 0 }]
  var best = Map<Int, Draft>()

  // A draft sounds more wanted notes than the one that it grew from, so the beam runs out.
  while not beam.is_empty() {
    beam = @next_round(beam, width)
    for draft in beam {
      if best.get(draft.chosen.size) is some(rival) and rival.cost <= draft.cost { continue }
      best[draft.chosen.size] = draft
    }
  }

  best.values().sorted_by(draft => draft.chosen.size)
}

// The cheapest drafts that one more flick can make.
fn Puzzle.next_round(self, beam: [Draft], width: Int) -> List<Draft> {
  var additions = @additions_to(beam)
  additions.sort_by(addition => addition.cost)

  var next = List<Draft>(), seen = Set<List<Int>>()
  for addition in additions {
    if next.size == width { break }
    draft = beam[addition.draft]
    chosen = (draft.chosen + [addition.candidate]).sorted()
    if not seen.add(chosen) { continue }

    var soundings = draft.soundings
    for note in @candidates[addition.candidate].notes { soundings[note] += 1 }
    next.push(@without_idle_flicks(Draft { chosen, soundings, cost: addition.cost }))
  }

  next
}

// A flick is idle if others sound all of its wanted notes.
fn Puzzle.without_idle_flicks(self, take draft: Draft) -> Draft {
  for position in reverse 0..draft.chosen.size {
    notes = @candidates[draft.chosen[position]].notes
    if notes.any(note => @costs[note] < 0 and draft.soundings[note] == 1) { continue }
    draft.chosen.remove(position)
    for note in notes {
      draft.soundings[note] -= 1
      if draft.soundings[note] == 0 { draft.cost -= @costs[note] }
    }
  }

  draft
}

// Every way to add a flick that sounds a wanted note which its draft lacks.
fn Puzzle.additions_to(self, beam: [Draft]) -> List<Addition> {
  var additions = List<Addition>()
  for draft_index, draft in beam {
    if draft.chosen.size == @room { continue }
    for candidate_index, candidate in @candidates {
      var cost = draft.cost, is_useful = false
      for note in candidate.notes {
        if draft.soundings[note] > 0 { continue }
        cost += @costs[note]
        if @costs[note] < 0 { is_useful = true }
      }

      if is_useful {
        additions.push(Addition { draft: draft_index, candidate: candidate_index, cost })
      }
    }
  }

  additions
}

fn Puzzle.flicks_of(self, draft: Draft) -> List<Flick> {
  draft.chosen.map(index => @candidates[index].flick)
}
