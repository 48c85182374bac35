import ./helpers { notes_of, phrase_of, with_bans }
import ./wand { wand_of }

fn flick(step: Int, pitch: Int) -> Flick { Flick { step, pitch } }

test "echoes wrap around the loop, more than once if they must" {
  plan = Plan(Phrase(8), wand_of([(1, 0), (3, 2), (16, -5)]), [flick(6, 1)])
  expect plan.echoes.map(echo => echo.note) == notes_of([(7, 1), (1, 3), (6, -4)])
}

test "the right step at the wrong pitch is both a missing note and a stray" {
  plan = Plan(phrase_of(8, [(1, 0), (3, 1)]), wand_of([(1, 0), (3, 2)]), [flick(0, 0)])
  expect plan.missing.keys() == notes_of([(3, 1)])
  expect plan.strays.keys() == notes_of([(3, 2)])
  expect plan.covered() == 1
}

test "two echoes on one note count as one" {
  plan = Plan(phrase_of(8, [(1, 0), (5, 0)]), wand_of([(1, 0), (3, 0)]), [flick(0, 0), flick(2, 0)])
  expect plan.echoes.size == 4
  expect plan.strays.keys() == notes_of([(3, 0)])
}

test "a flick may be made in a silence, but may not echo into one" {
  phrase = phrase_of(8, [], silent_steps: [1])
  plan = Plan(phrase, wand_of([(1, 0), (3, 2)]), [flick(0, 0), flick(1, 0), flick(6, 0)])
  expect plan.flicks == [flick(1, 0)]
}

test "a flick may be made on a banned cell, but may not sound one" {
  phrase = with_bans(Phrase(8), [(1, 2)])
  plan =
    Plan(phrase, wand_of([(1, 0), (3, 2)]), [flick(0, 2), flick(1, 2), flick(6, 0), flick(0, 0)])
  expect plan.flicks == [flick(1, 2), flick(0, 0)]
}
