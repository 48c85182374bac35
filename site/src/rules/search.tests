import random
import ./helpers { Sketch, phrase_of, with_bans, with_pins }
import ./notation
import ./phrase { LoopLength, pitch_count }
import ./wand { wand_of }

// Each plan's flicks, missing notes and strays.
fn tallies(phrase: Phrase, wand: Wand, aim: Aim) -> List<(Int, Int, Int)> {
  find_plans(phrase, wand, aim).map(plan => (plan.flicks.size, plan.missing.size, plan.strays.size))
}

test "an empty phrase needs no flicks" (aim: Aim) {
  expect tallies(Phrase(8), wand_of([(1, 0), (2, 0)]), aim) == [(0, 0, 0)]
}

test "the aim decides whether a note is worth its strays" {
  // A run of three, a run of two, and a note by itself.
  phrase = phrase_of(16, [(0, 0), (1, 0), (2, 0), (6, 3), (7, 3), (12, 5)])
  wand = wand_of([(1, 0), (2, 0), (3, 0)])
  expect tallies(phrase, wand, :no_strays) == [(0, 6, 0), (1, 3, 0)]
  expect tallies(phrase, wand, :fewest_misses) == [(0, 6, 0), (1, 3, 0), (2, 1, 1)]
  expect tallies(phrase, wand, :every_note) == [(0, 6, 0), (1, 3, 0), (2, 1, 1), (3, 0, 3)]
}

test "a note is left missing if reaching it would break a silence" {
  phrase = phrase_of(8, [(3, 0)], silent_steps: [2, 4])
  expect tallies(phrase, wand_of([(1, 0), (2, 0)]), :every_note) == [(0, 1, 0)]
}

test "a ban sends the search to another flick, until none is left" {
  (phrase, wand) = (phrase_of(8, [(1, 0)]), wand_of([(1, 0), (3, 2)]))
  plans = find_plans(with_bans(phrase, [(3, 2)]), wand, :every_note)
  expect plans.last()?.flicks == [Flick { step: 6, pitch: -2 }]
  expect tallies(with_bans(phrase, [(3, 2), (7, -2)]), wand, :every_note) == [(0, 1, 0)]
}

test "the first plan is the pins alone, and they outrank a limit that they outnumber" {
  phrase = with_pins(phrase_of(8, [(1, 0), (3, 2), (5, 4)]), [(6, 7), (4, 4)])
  plans = find_plans(phrase, wand_of([(1, 0), (3, 2)]), :every_note)
  pins = [Flick { step: 4, pitch: 4 }, Flick { step: 6, pitch: 7 }]
  limits: List<FlickLimit> = [1, 2, 3]
  expect plans.size == 2
  expect limits.map(limit => best_within(plans, limit).flicks)
    == [pins, pins, [Flick { step: 0, pitch: 0 }] + pins]
}

test "the search has 16 flicks less the awake pins, and a resting pin takes none" {
  count = each(14, 15, 16)
  drawn = phrase_of(32, [(20, 0), (24, 0), (28, 0)])
  phrase = with_pins(drawn, List.filled_by(count, step => (step, 9)))
  wand = wand_of([(1, 0), (2, 5)])
  expect tallies(phrase, wand, :every_note).last() == (16, count - 13, 16 + count)
  expect tallies(with_bans(phrase, [(1, 9)]), wand, :every_note).last()
    == (16, count - 14, 15 + count)
}

test "a limit is used in full, unless fewer flicks do as well" {
  phrase = phrase_of(16, [(0, 0), (1, 0), (2, 0), (6, 3), (7, 3), (12, 5)])
  plans = find_plans(phrase, wand_of([(1, 0), (2, 0), (3, 0)]), :every_note)
  limits: List<FlickLimit?> = [1, 2, 3, max_flicks, none]
  expect limits.map(limit => best_within(plans, limit).flicks.size) == [1, 2, 3, 3, 3]
}

type SmallStep = Int where 0 <= it < 6
type SmallPitch = Int where 0 <= it < 2
type SmallGap = Int where 1 <= it <= 6

// The model tries every flick on the grid, and shares no code with the search or with Plan.
fn model_cost(
  phrase: Phrase,
  wand: Wand,
  aim: Aim,
  sounded: Set<Note>,
  from: Int,
  left: Int,
) -> Int {
  var best = phrase.notes.count(note => not sounded.has(note)) * aim.missing_cost
    + sounded.count(note => not phrase.notes.has(note)) * aim.stray_cost
  if left == 0 { return best }
  for cell in from..6 * 4 {
    notes = wand.delays.map(delay => Note {
      step: (cell + delay.steps) % 6,
      pitch: cell / 6 - 1 + delay.shift,
    })

    if notes.any(note => phrase.silent_steps.has(note.step) or phrase.bans.has(note)) { continue }
    best =
      min(best, model_cost(phrase, wand, aim, Set.of(notes).union(sounded), cell + 1, left - 1))
  }

  best
}

// The notes of each pin that's awake.
fn model_awake_spells(phrase: Phrase, wand: Wand, aim: Aim) -> List<List<Note>> {
  var spells = phrase.pins.map(pin => wand.delays.map(delay => Note {
    step: (pin.step + delay.steps) % 6,
    pitch: pin.pitch + delay.shift,
  }))

  spells.retain(spell => not spell.any(note => phrase.silent_steps.has(note.step)))
  spells.retain(spell => not spell.any(note => phrase.bans.has(note)))
  if aim == :no_strays {
    spells.retain(spell => spell.all(note => phrase.notes.has(note)))
  }

  spells
}

test "on small phrases, the search does as well as adding every set of up to three flicks to the pins" (
  notes: [(SmallStep, SmallPitch)],
  silent: SmallStep?,
  ban: (SmallStep, SmallPitch)?,
  pins: ((SmallStep, SmallPitch)?, (SmallStep, SmallPitch)?),
  gaps: (SmallGap, SmallGap),
  shifts: (SmallPitch, SmallPitch),
  aim: Aim,
) {
  var phrase = phrase_of(6, notes.map(((step, pitch)) => (Int(step), Int(pitch))), [silent else -1])
  if ban is some((step, pitch)) { phrase.toggle_ban(Note { step, pitch }) }
  wand = wand_of([(1, 0), (1 + gaps.0, shifts.0), (1 + gaps.0 + gaps.1, -shifts.1)])
  for pin in [pins.0, pins.1] {
    if pin is some((step, pitch)) { _ = phrase.toggle_pin(Flick { step, pitch }) }
  }

  spells = model_awake_spells(phrase, wand, aim)
  plans = find_plans(phrase, wand, aim)
  for limit in 0..=3 {
    found = plans.last_where(plan => plan.flicks.size <= spells.size + limit) else panic("no plan")
    expect aim.cost_of(found)
      == model_cost(phrase, wand, aim, Set.of(spells.flat_map(spell => spell)), 0, limit)
  }
}

test "a phrase that eight flicks made is sounded exactly, by no more than eight" {
  var rng = random.new(each(0..30))
  wand =
    wand_of([(2, 0), (rng.between(3, 5), rng.below(3)), (rng.between(6, 9), rng.below(3)), (12, 1)])
  flicks = List.filled_by(8, _ => Flick { step: rng.below(32), pitch: rng.below(2) })
  phrase = Phrase.from(32, Plan(Phrase(32), wand, flicks).strays.keys())
  (count, missing, strays) = tallies(phrase, wand, :every_note).last() else panic("no plan")
  expect count <= 8 and missing == 0 and strays == 0
}

test "the order in which notes were drawn makes no difference" (notes: [(SmallStep, SmallPitch)]) {
  pairs = notes.map(((step, pitch)) => (Int(step), Int(pitch)))
  wand = wand_of([(1, 0), (3, 1)])
  expect find_plans(phrase_of(6, pairs), wand, :every_note).map(plan => plan.flicks)
    == find_plans(phrase_of(6, pairs.reversed()), wand, :every_note).map(plan => plan.flicks)
}

test "a completely full phrase gets all the flicks there are, with none wasted" {
  notes = List.filled_by(32 * pitch_count, cell => Note { step: cell % 32, pitch: cell / 32 })
  wand = wand_of([(1, 0), (2, 1), (4, -1), (7, 2), (11, 0)])
  expect tallies(Phrase.from(32, notes), wand, :every_note).last() == (16, 352 - 16 * 5, 0)
}

// The claims say nothing of a search that panics, and they'd hold for one that gave up early.
test "for any phrase and wand, the search covers all that it can, and never repeats a flick" (
  sketch: Sketch,
  steps: LoopLength,
) {
  (phrase, wand) = (sketch.phrase(steps), sketch.wand())
  plans = find_plans(phrase, wand, :every_note, effort: 200)
  expect plans.all(plan => Set.of(plan.flicks).size == plan.flicks.size)

  best = best_within(plans, none)
  expect best.flicks.size == 16
    or best.missing.all(note => flicks_reaching(note, wand, phrase).is_empty())
}

test "a flick is left out once later ones have covered all its notes" {
  phrase = notation.parse_steps("0,02,12,.,.,12,12,1,1,.,01,2,0,0,1,2".split(',').list())
    else panic("not a phrase")
  expect tallies(phrase, wand_of([(1, 0), (4, 0), (9, 0), (12, 0)]), :every_note).last()
    == (10, 0, 16)
}

// A crowded row makes flicks overlap, and a narrow search can't hide a slip among other drafts.
test "every flick in every plan sounds a drawn note that no other does" (seed: Int) {
  var rng = random.new(seed)
  phrase = phrase_of(32, List.filled_by(48, _ => (rng.below(32), 0)))
  wand = wand_of([(1, 0), (rng.between(2, 5), 0), (rng.between(6, 9), rng.below(2)), (12, 0)])
  for plan in Aim.all.flat_map(aim => find_plans(phrase, wand, aim, effort: 1)) {
    for index in 0..plan.flicks.size {
      others = plan.flicks[..index] + plan.flicks[index + 1..]
      expect Plan(phrase, wand, others).missing.size > plan.missing.size
    }
  }
}
