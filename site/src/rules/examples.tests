import ./search { find_plans }

test "each example needs far fewer flicks than it has notes" {
  outcomes = examples.map(example => {
    piece = example.piece
    plan = find_plans(piece.phrase, piece.wand, piece.aim).last() else panic("no plan")
    (piece.phrase.notes.size, plan.flicks.size, plan.missing.size, plan.strays.size)
  })

  expect outcomes
    == [(15, 4, 0, 1), (14, 4, 2, 0), (8, 2, 0, 0), (32, 10, 0, 8), (19, 4, 0, 1), (16, 4, 0, 0)]
}
