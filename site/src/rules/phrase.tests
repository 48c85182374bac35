fn at(step: Int, pitch: Int) -> Note { Note { step, pitch } }

test "a note that's drawn twice is there once" {
  expect Phrase.from(8, [at(3, 1), at(0, 2), at(3, 1)]).notes_in_order() == [at(0, 2), at(3, 1)]
}

test "nothing is drawn outside the loop or on a silent step" {
  note = each(at(-1, 0), at(8, 0), at(0, -1), at(0, pitch_count), at(5, 3))
  expect Phrase.from(8, [note], silent_steps: [5]).notes.is_empty()
}

test "silencing a step erases its notes, and only those" {
  var phrase = Phrase.from(8, [at(2, 1), at(2, 4), at(3, 1)])
  phrase.toggle_silence(2)
  expect phrase == Phrase.from(8, [at(3, 1)], silent_steps: [2])
  phrase.toggle_silence(2)
  expect phrase == Phrase.from(8, [at(3, 1)])
}

test "a longer loop repeats the phrase, and a shorter one cuts it" {
  phrase = Phrase.from(8, [at(1, 1), at(6, 4)], silent_steps: [2, 7])
  expect phrase.resized(12) == Phrase.from(12, [at(1, 1), at(6, 4), at(9, 1)], [2, 7, 10])
  expect phrase.resized(4) == Phrase.from(4, [at(1, 1)], [2])
}
