import ./echoes { Flick }
import ./helpers { phrase_of, with_bans, with_pins }
import ./wand { wand_of }

test "an echo is traced to its flick and its delay" {
  plan = Plan(phrase_of(8, []), wand_of([(1, 0), (2, -2)]), [Flick { step: 6, pitch: 4 }])
  expect plan.echoes.map(it => echo(it, plan, :major)) == [
    "Flick 1 (G4 at step 7) + Release (1 step late, same pitch) = G4 at step 8",
    "Flick 1 (G4 at step 7) + Repeat 1 (2 steps late, 2 down) = E4 at step 1, round the loop",
  ]
}

test "a missing note says what it would take" {
  phrase = phrase_of(12, [(1, 0), (4, 0), (5, 0), (9, 0)], silent_steps: [0, 2])
  plan = Plan(phrase, wand_of([(1, 0), (2, 0)]), [])
  expect [1, 5, 9].map(step => missing(Note { step, pitch: 0 }, plan, :major)) == [
    "Missing: C4 at step 2. Every flick that reaches it would also sound in a silent step.",
    "Missing: C4 at step 6. It would take one more flick.",
    "Missing: C4 at step 10. It would take one more flick, and add 1 stray.",
  ]
}

test "with 16 flicks, a note that silent steps put out of reach keeps its own reason" {
  phrase = phrase_of(32, [(1, 0), (5, 0)], silent_steps: [0, 2])
  flicks = List.filled_by(16, index => Flick { step: 8 + index, pitch: 3 })
  plan = Plan(phrase, wand_of([(1, 0), (2, 0)]), flicks)
  expect [1, 5].map(step => missing(Note { step, pitch: 0 }, plan, :major)) == [
    "Missing: C4 at step 2. Every flick that reaches it would also sound in a silent step.",
    "Missing: C4 at step 6. The search stops at 16 flicks. Try “Fit to my phrase”.",
  ]
}

test "bans are blamed only for the flicks that silent steps leave, and advice respects them" {
  // Each note can be reached along with the step before it, or the step after it.
  drawn = phrase_of(24, [(1, 0), (5, 0), (9, 0), (13, 0), (14, 0)], silent_steps: [0, 2, 4])
  phrase = with_bans(drawn, [(0, 0), (2, 0), (6, 0), (8, 0), (10, 0), (14, 0)])
  plan = Plan(phrase, wand_of([(1, 0), (2, 0)]), [])
  expect [1, 5, 9, 13].map(step => missing(Note { step, pitch: 0 }, plan, :major)) == [
    "Missing: C4 at step 2. Every flick that reaches it would also sound in a silent step.",
    "Missing: C4 at step 6. Your bans rule out the flicks that could reach it.",
    "Missing: C4 at step 10. Your bans rule out the flicks that could reach it.",
    "Missing: C4 at step 14. It would take one more flick, and add 1 stray.",
  ]
}

test "a cut names just the kinds of thing that it loses" {
  phrase = with_pins(with_bans(phrase_of(16, [(4, 0)]), [(12, -3)]), [(8, 0), (8, 12)])
  expect [4, 8, 12, 13].map(steps => cut_off(phrase, steps) else "nothing")
    == ["1 note, 2 pins and 1 ban", "2 pins and 1 ban", "1 ban", "nothing"]
}
