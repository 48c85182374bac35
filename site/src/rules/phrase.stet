// The phrase that the player wants to hear.

pub const max_steps = 32
pub const pitch_count = 11

pub type LoopLength = Int where 1 <= it <= max_steps

// Steps count from 0. A pitch is a degree of the scale, where 0 is the lowest that can be drawn.
// An echo may be shifted past either end of the drawn range, so a pitch has no limits here.
pub data Note { step: Int, pitch: Int }

pub type Phrase {
  pub readonly steps: LoopLength,
  pub readonly notes: Set<Note>,
  pub readonly silent_steps: Set<Int>,
}
  claim every note in @notes { 0 <= note.step < @steps and 0 <= note.pitch < pitch_count }
  claim every step in @silent_steps { 0 <= step < @steps }
  // A phrase never asks for both a note and silence.
  claim every note in @notes { not @silent_steps.has(note.step) }

pub fn Phrase.new(steps: LoopLength) -> Phrase {
  Phrase { steps, notes: Set(), silent_steps: Set() }
}

// Leaves out whatever doesn't fit, such as a note on a silent step.
pub fn Phrase.from(steps: LoopLength, notes: [Note], silent_steps: [Int] = []) -> Phrase {
  var phrase = Phrase(steps)
  for step in silent_steps { phrase.silence(step) }
  for note in notes { phrase.draw(note) }
  phrase
}

pub fn Phrase.has_room_for(self, note: Note) -> Bool {
  0 <= note.step < @steps and 0 <= note.pitch < pitch_count and not @silent_steps.has(note.step)
}

pub fn Phrase.draw(edit self, note: Note) {
  if @has_room_for(note) { @notes.add(note) }
}

pub fn Phrase.erase(edit self, note: Note) { @notes.swap_remove(note) }

pub fn Phrase.toggle(edit self, note: Note) {
  if @notes.has(note) { @erase(note) } else { @draw(note) }
}

// Marks a step as silent, which erases its notes.
pub fn Phrase.silence(edit self, step: Int) {
  if step < 0 or step >= @steps { return }
  @notes.retain(note => note.step != step)
  @silent_steps.add(step)
}

pub fn Phrase.toggle_silence(edit self, step: Int) {
  if @silent_steps.has(step) { @silent_steps.swap_remove(step) } else { @silence(step) }
}

// The notes by step and then by pitch, whatever order they were drawn in.
pub fn Phrase.notes_in_order(self) -> List<Note> {
  @notes.keys().sorted_by(note => (note.step, note.pitch))
}

// A shorter loop loses its end, and a longer one is filled by repeating the phrase.
pub fn Phrase.resized(self, steps: LoopLength) -> Phrase {
  var resized = Phrase(steps)
  for start in 0..steps by @steps {
    for step in @silent_steps { resized.silence(start + step) }
    for note in @notes { resized.draw(Note { ..note, step: start + note.step }) }
  }

  resized
}
