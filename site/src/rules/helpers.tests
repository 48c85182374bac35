import ./phrase { LoopLength, Note, Phrase }
import ./wand { Delay, Wand }

// Each pair is a delay's steps and its shift.
pub fn wand_of(pairs: [(Int, Int)]) -> Wand {
  Wand.from(pairs.map(((steps, shift)) => Delay { steps, shift })) else panic("not a wand")
}

// Each pair is a note's step and its pitch.
pub fn notes_of(pairs: [(Int, Int)]) -> List<Note> {
  pairs.map(((step, pitch)) => Note { step, pitch })
}

pub fn phrase_of(steps: LoopLength, pairs: [(Int, Int)], silent_steps: [Int] = []) -> Phrase {
  Phrase.from(steps, notes_of(pairs), silent_steps)
}
