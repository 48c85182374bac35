import ./search { best_within, find_plans }

test "the search finds a perfect spell for whatever is conjured" (seed: Int) {
  piece = conjure(seed)
  plan = best_within(find_plans(piece.phrase, piece.wand, piece.aim), flick_count)
  expect plan.covered() >= 10 and plan.missing.is_empty() and plan.strays.is_empty()
}
