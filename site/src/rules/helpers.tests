import ./phrase { LoopLength, Note, Phrase }

// Each pair is a note's step and its pitch.
pub fn notes_of(pairs: [(Int, Int)]) -> List<Note> {
  pairs.map(((step, pitch)) => Note { step, pitch })
}

pub fn phrase_of(steps: LoopLength, pairs: [(Int, Int)], silent_steps: [Int] = []) -> Phrase {
  Phrase.from(steps, notes_of(pairs), silent_steps)
}
