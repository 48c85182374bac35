import ./helpers { Sketch, phrase_of, with_bans }
import ./wand { wand_of }

test "a repeat and a release on one note are both struck, and only the release without echoes" {
  flicks = [Flick { step: 0, pitch: 1 }, Flick { step: 2, pitch: 3 }]
  plan = Plan(phrase_of(8, [(3, 5), (4, 6)]), wand_of([(1, 0), (3, 2)]), flicks)
  (repeat, release) = (Tone { pitch: 3, delay: 1 }, Tone { pitch: 3, delay: 0 })
  expect tones_at(3, plan, :with_echoes) == [repeat, release]
  expect tones_at(3, plan, :without_echoes) == [release]
  expect tones_at(3, plan, :as_drawn) == [Tone { pitch: 5, delay: none }]
}

// Each tone of one turn, as its step and its pitch.
fn turn(plan: Plan, listening: Listening, solo: Flick) -> List<(Int, Int)> {
  var heard = List<(Int, Int)>()
  for step in 0..plan.phrase.steps {
    for tone in tones_at(step, plan, listening, solo: solo) { heard.push((step, tone.pitch)) }
  }

  heard
}

test "a solo is heard alone and round the loop, whether or not it's in the plan" {
  (other, solo) = (Flick { step: 4, pitch: 1 }, Flick { step: 6, pitch: 3 })
  flicks: List<Flick> = if each(true, false) { [other, solo] } else { [other] }
  plan = Plan(phrase_of(8, [(3, 5)]), wand_of([(1, 0), (3, 2)]), flicks)
  expect turn(plan, :with_echoes, solo) == [(1, 5), (7, 3)]
  expect turn(plan, :without_echoes, solo) == [(7, 3)]
  expect turn(plan, :as_drawn, solo) == [(3, 5)]
}

test "a solo leaves out just its notes that are banned or in a silent step" {
  phrase = with_bans(phrase_of(8, [], silent_steps: [1]), [(3, 2), (4, 0)])
  plan = Plan(phrase, wand_of([(1, 0), (3, 2), (4, 1)]), [])
  solo = Flick { step: 0, pitch: 0 }
  expect turn(plan, :with_echoes, solo) == [(4, 1)]
  expect turn(plan, :without_echoes, solo).is_empty()
}

test "the solos of a plan's flicks add up to the whole loop" (sketch: Sketch) {
  phrase = sketch.phrase(12)
  plan = Plan(phrase, sketch.wand(), phrase.pins.keys())
  for listening in [Listening.with_echoes, Listening.without_echoes] {
    for step in 0..12 {
      parts = plan.flicks.flat_map(flick => tones_at(step, plan, listening, solo: flick))
      expect parts == tones_at(step, plan, listening)
    }
  }
}
