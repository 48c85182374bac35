import ./echoes { Flick }
import ./phrase { LoopLength, Note, Phrase, max_steps, pitch_count }
import ./wand { Delay, Wand, longest_delay, max_delays }

// Each pair is a note's step and its pitch.
pub fn notes_of(pairs: [(Int, Int)]) -> List<Note> {
  pairs.map(((step, pitch)) => Note { step, pitch })
}

pub fn phrase_of(steps: LoopLength, pairs: [(Int, Int)], silent_steps: [Int] = []) -> Phrase {
  Phrase.from(steps, notes_of(pairs), silent_steps)
}

pub fn with_bans(take phrase: Phrase, pairs: [(Int, Int)]) -> Phrase {
  for note in Set.of(notes_of(pairs)) { phrase.toggle_ban(note) }
  phrase
}

// Any after the 16th are left out.
pub fn with_pins(take phrase: Phrase, pairs: [(Int, Int)]) -> Phrase {
  for cell in Set.of(notes_of(pairs)) { _ = phrase.toggle_pin(Flick.at(cell)) }
  phrase
}

type GridStep = Int where 0 <= it < max_steps
type GridPitch = Int where 0 <= it < pitch_count
type PinPitch = Int where -5 <= it <= 15
type BanPitch = Int where -10 <= it <= 20
type Lateness = Int where 1 <= it < longest_delay

// The makings of any phrase and any wand. A test takes one as a parameter.
pub type Sketch {
  notes: List<(GridStep, GridPitch)>,
  silent_steps: List<GridStep>,
  bans: List<(GridStep, BanPitch)>,
  pins: List<(GridStep, PinPitch)>,
  release: Lateness,
  repeats: List<Delay>,
}

pub fn Sketch.phrase(self, steps: LoopLength) -> Phrase {
  notes = @notes.map(((step, pitch)) => Note { step: step % steps, pitch })
  drawn = Phrase.from(steps, notes, @silent_steps.map(step => Int(step)))
  banned = with_bans(drawn, @bans.map(((step, pitch)) => (step % steps, Int(pitch))))
  with_pins(banned, @pins.map(((step, pitch)) => (step % steps, Int(pitch))))
}

pub fn Sketch.wand(self) -> Wand {
  var repeats = Set.of(@repeats.filter(repeat => repeat.steps > @release)).keys()
  if repeats.is_empty() { repeats.push(Delay { steps: @release + 1 }) }
  repeats.truncate(max_delays - 1)
  Wand.from([Delay { steps: @release }] + repeats) else panic("these make a wand")
}
