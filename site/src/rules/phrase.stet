// The phrase that the player wants to hear, and the notes that they don't.
import ./wand { widest_shift }

pub const max_steps = 32
pub const pitch_count = 11

pub type LoopLength = Int where 1 <= it <= max_steps

// Steps count from 0. A pitch is a degree of the scale, where 0 is the lowest that can be drawn.
// An echo may be shifted past either end of the drawn range, so a pitch has no limits here.
pub data Note { step: Int, pitch: Int }

pub type Phrase {
  pub readonly steps: LoopLength,
  pub readonly notes: Set<Note>,
  pub readonly silent_steps: Set<Int>,
  pub readonly bans: Set<Note>,
}
  claim every note in @notes { 0 <= note.step < @steps and 0 <= note.pitch < pitch_count }
  claim every step in @silent_steps { 0 <= step < @steps }
  claim every ban in @bans {
    0 <= ban.step < @steps and is_near_grid(ban.pitch, ban_reach)
  }
  // A phrase never asks for a note and also forbids it.
  claim every note in @notes { not @silent_steps.has(note.step) and not @bans.has(note) }

// A flick may be one shift beyond the grid, and its stray one more.
pub const ban_reach = 2 * widest_shift

fn is_near_grid(pitch: Int, reach: Int) -> Bool { -reach <= pitch < pitch_count + reach }

pub spec fn has_same_silences(a: Phrase, b: Phrase) -> Bool {
  a.steps == b.steps and identical(a.silent_steps, b.silent_steps)
}

// Whether the bans are as they were, but for those that have been drawn over.
pub spec fn keeps_undrawn_bans(after: Phrase, before: Phrase) -> Bool {
  every note: Note {
    after.bans.has(note) == (before.bans.has(note) and not after.notes.has(note))
  }
}

// Whether two phrases have the same notes and silences, apart from those on one step.
spec fn has_same_other_steps(a: Phrase, b: Phrase, step: Int) -> Bool {
  a.steps == b.steps
    and (every other: Int {
      other == step or a.silent_steps.has(other) == b.silent_steps.has(other)
    })
    and every note: Note { note.step == step or a.notes.has(note) == b.notes.has(note) }
}

pub fn Phrase.new(steps: LoopLength) -> Phrase {
  claim result.steps == steps and result.notes.is_empty() and result.silent_steps.is_empty()
  claim result.bans.is_empty()

  Phrase { steps, notes: Set(), silent_steps: Set(), bans: Set() }
}

// Leaves out whatever doesn't fit, such as a note on a silent step.
pub fn Phrase.from(steps: LoopLength, notes: [Note], silent_steps: [Int] = []) -> Phrase {
  var phrase = Phrase(steps)
  for step in silent_steps { phrase.silence(step) }
  for note in notes { phrase.draw(note) }
  phrase
}

pub fn Phrase.has_room_for(self, note: Note) -> Bool {
  0 <= note.step < @steps and 0 <= note.pitch < pitch_count and not @silent_steps.has(note.step)
}

pub fn Phrase.draw(edit self, note: Note) {
  claim has_same_silences(self, old self) and keeps_undrawn_bans(self, old self)
  claim @notes.has(note)
    == (0 <= note.step < @steps
      and 0 <= note.pitch < pitch_count
      and not @silent_steps.has(note.step))
  claim every other: Note {
    other == note or @notes.has(other) == (old @notes).has(other)
  }

  if not @has_room_for(note) { return }
  @bans.swap_remove(note)
  @notes.add(note)
}

pub fn Phrase.erase(edit self, note: Note) {
  claim has_same_silences(self, old self) and identical(@bans, old @bans)
  claim every other: Note {
    @notes.has(other) == (other != note and (old @notes).has(other))
  }

  @notes.swap_remove(note)
}

pub fn Phrase.toggle(edit self, note: Note) {
  claim has_same_silences(self, old self) and keeps_undrawn_bans(self, old self)
  claim @notes.has(note) == (@has_room_for(note) and not (old @notes).has(note))
  claim every other: Note {
    other == note or @notes.has(other) == (old @notes).has(other)
  }

  if @notes.has(note) { @erase(note) } else { @draw(note) }
}

// Bans a note, which erases it, or lifts its ban.
pub fn Phrase.toggle_ban(edit self, note: Note) {
  claim has_same_silences(self, old self)
  claim @bans.has(note)
    == (0 <= note.step < @steps
      and is_near_grid(note.pitch, ban_reach)
      and not (old @bans).has(note))
  claim every other: Note { other == note or @bans.has(other) == (old @bans).has(other) }
  claim every other: Note {
    @notes.has(other) == (other != note and (old @notes).has(other))
  }

  if @bans.swap_remove(note) { return }
  if 0 <= note.step < @steps and is_near_grid(note.pitch, ban_reach) {
    @notes.swap_remove(note)
    @bans.add(note)
  }
}

// Marks a step as silent, which erases its notes.
pub fn Phrase.silence(edit self, step: Int) {
  claim @silent_steps.has(step) == (0 <= step < @steps)
  claim has_same_other_steps(self, old self, step) and identical(@bans, old @bans)

  if step < 0 or step >= @steps { return }
  @notes.retain(note => note.step != step)
  @silent_steps.add(step)
}

pub fn Phrase.toggle_silence(edit self, step: Int) {
  claim @silent_steps.has(step) == (0 <= step < @steps and not (old @silent_steps).has(step))
  claim has_same_other_steps(self, old self, step) and identical(@bans, old @bans)

  if @silent_steps.has(step) { @silent_steps.swap_remove(step) } else { @silence(step) }
}

// The notes by step and then by pitch, whatever order they were drawn in.
pub fn Phrase.notes_in_order(self) -> List<Note> {
  @notes.keys().sorted_by(note => (note.step, note.pitch))
}

// A shorter loop loses its end, and a longer one is filled by repeating the phrase.
pub fn Phrase.resized(self, steps: LoopLength) -> Phrase {
  claim result.steps == steps and repeats_until(result, self, steps)
  claim every note: Note {
    result.bans.has(note)
      == (0 <= note.step < steps and @bans.has(Note { ..note, step: note.step % @steps }))
  }

  var resized = Phrase(steps)
  for step in 0..steps {
    invariant resized.steps == steps and repeats_until(resized, self, step)

    original = step % @steps
    if @silent_steps.has(original) { resized.silence(step) }
    for pitch in 0..pitch_count {
      invariant every note: Note {
        resized.notes.has(note)
          == ((0 <= note.step < step or (note.step == step and note.pitch < pitch))
            and @notes.has(Note { ..note, step: note.step % @steps }))
      }

      if @notes.has(Note { step: original, pitch }) { resized.draw(Note { step, pitch }) }
    }
  }

  Phrase { ..resized, bans: Set.of(repeated(@bans, @steps, steps)) }
}

// The cells of one loop, round and round to fill another, by step and then from low to high.
fn repeated(cells: Set<Note>, period: LoopLength, steps: LoopLength) -> List<Note> {
  var all = List<Note>()
  for step in 0..steps {
    for pitch in -ban_reach..pitch_count + ban_reach {
      if cells.has(Note { step: step % period, pitch }) { all.push(Note { step, pitch }) }
    }
  }

  all
}

// Whether a phrase has the original's silences and notes, round and round until `end`, and no more.
spec fn repeats_until(phrase: Phrase, original: Phrase, end: Int) -> Bool {
  has_silences = every step: Int {
    phrase.silent_steps.has(step)
      == (0 <= step < end and original.silent_steps.has(step % original.steps))
  }

  has_silences and every note: Note {
    phrase.notes.has(note)
      == (0 <= note.step < end
        and original.notes.has(Note { ..note, step: note.step % original.steps }))
  }
}
