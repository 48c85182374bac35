import ./echoes { Flick }
import ./examples { wand_of }
import ./helpers { phrase_of }

test "a repeat and a release on one note are both struck, and only the release without echoes" {
  flicks = [Flick { step: 0, pitch: 1 }, Flick { step: 2, pitch: 3 }]
  plan = Plan(phrase_of(8, [(3, 5), (4, 6)]), wand_of([(1, 0), (3, 2)]), flicks)
  (repeat, release) = (Tone { pitch: 3, delay: 1 }, Tone { pitch: 3, delay: 0 })
  expect tones_at(3, plan, :with_echoes) == [repeat, release]
  expect tones_at(3, plan, :without_echoes) == [release]
  expect tones_at(3, plan, :as_drawn) == [Tone { pitch: 5, delay: none }]
}
