// The phrase that the player wants to hear, with the notes that they ban and the flicks that they
// pin.
import ./echoes { Flick }
import ./wand { widest_shift }

pub const max_steps = 32
pub const pitch_count = 11
pub const max_pins = 16

pub type LoopLength = Int where 1 <= it <= max_steps

// Steps count from 0. A pitch is a degree of the scale, where 0 is the lowest that can be drawn.
// An echo may be shifted past either end of the drawn range, so a pitch has no limits here.
pub data Note { step: Int, pitch: Int }

// Notes sort by their fields in order, which is by step, and then from low to high.
Note is Ordered

pub type Phrase {
  pub readonly steps: LoopLength,
  pub readonly notes: Set<Note>,
  pub readonly silent_steps: Set<Int>,
  pub readonly bans: Set<Note>,
  pub readonly pins: Set<Flick>,
}
  claim every note in @notes { 0 <= note.step < @steps and 0 <= note.pitch < pitch_count }
  claim every step in @silent_steps { 0 <= step < @steps }
  claim every ban in @bans {
    0 <= ban.step < @steps and is_near_grid(ban.pitch, ban_reach)
  }
  claim every pin in @pins {
    0 <= pin.step < @steps and is_near_grid(pin.pitch, pin_reach)
  }
  claim @pins.size <= max_pins
  // A phrase never asks for a note and also forbids it.
  claim every note in @notes { not @silent_steps.has(note.step) and not @bans.has(note) }

// A flick may be one shift beyond the grid, and its stray one more.
const pin_reach = widest_shift
const ban_reach = 2 * widest_shift

fn is_near_grid(pitch: Int, reach: Int) -> Bool { -reach <= pitch < pitch_count + reach }

pub spec fn has_same_silences(a: Phrase, b: Phrase) -> Bool {
  a.steps == b.steps and identical(a.silent_steps, b.silent_steps)
}

spec fn has_same_overrules(a: Phrase, b: Phrase) -> Bool {
  identical(a.bans, b.bans) and identical(a.pins, b.pins)
}

// Whether the bans are as they were, but for those that have been drawn over.
pub spec fn keeps_undrawn_bans(after: Phrase, before: Phrase) -> Bool {
  every note: Note {
    after.bans.has(note) == (before.bans.has(note) and not after.notes.has(note))
  }
}

// Whether two phrases have the same notes and silences, apart from those on one step.
spec fn has_same_other_steps(a: Phrase, b: Phrase, step: Int) -> Bool {
  a.steps == b.steps
    and (every other: Int {
      other == step or a.silent_steps.has(other) == b.silent_steps.has(other)
    })
    and every note: Note { note.step == step or a.notes.has(note) == b.notes.has(note) }
}

pub fn Phrase.new(steps: LoopLength) -> Phrase {
  claim result.steps == steps and result.notes.is_empty() and result.silent_steps.is_empty()
  claim result.bans.is_empty() and result.pins.is_empty()

  Phrase { steps, notes: Set(), silent_steps: Set(), bans: Set(), pins: Set() }
}

// Leaves out whatever doesn't fit, such as a note on a silent step.
pub fn Phrase.from(steps: LoopLength, notes: [Note], silent_steps: [Int] = []) -> Phrase {
  var phrase = Phrase(steps)
  for step in silent_steps { phrase.silence(step) }
  for note in notes { phrase.draw(note) }
  phrase
}

pub fn Phrase.has_room_for(self, note: Note) -> Bool {
  0 <= note.step < @steps and 0 <= note.pitch < pitch_count and not @silent_steps.has(note.step)
}

pub fn Phrase.draw(edit self, note: Note) {
  claim has_same_silences(self, old self) and identical(@pins, old @pins)
  claim keeps_undrawn_bans(self, old self)
  claim @notes.has(note)
    == (0 <= note.step < @steps
      and 0 <= note.pitch < pitch_count
      and not @silent_steps.has(note.step))
  claim every other: Note {
    other == note or @notes.has(other) == (old @notes).has(other)
  }

  if not @has_room_for(note) { return }
  @bans.swap_remove(note)
  @notes.add(note)
}

pub fn Phrase.erase(edit self, note: Note) {
  claim has_same_silences(self, old self) and has_same_overrules(self, old self)
  claim every other: Note {
    @notes.has(other) == (other != note and (old @notes).has(other))
  }

  @notes.swap_remove(note)
}

pub fn Phrase.toggle(edit self, note: Note) {
  claim has_same_silences(self, old self) and identical(@pins, old @pins)
  claim keeps_undrawn_bans(self, old self)
  claim @notes.has(note) == (@has_room_for(note) and not (old @notes).has(note))
  claim every other: Note {
    other == note or @notes.has(other) == (old @notes).has(other)
  }

  if @notes.has(note) { @erase(note) } else { @draw(note) }
}

// Bans a note, which erases it, or lifts its ban.
pub fn Phrase.toggle_ban(edit self, note: Note) {
  claim has_same_silences(self, old self) and identical(@pins, old @pins)
  claim @bans.has(note)
    == (0 <= note.step < @steps
      and is_near_grid(note.pitch, ban_reach)
      and not (old @bans).has(note))
  claim every other: Note { other == note or @bans.has(other) == (old @bans).has(other) }
  claim every other: Note {
    @notes.has(other) == (other != note and (old @notes).has(other))
  }

  if @bans.swap_remove(note) { return }
  if 0 <= note.step < @steps and is_near_grid(note.pitch, ban_reach) {
    @notes.swap_remove(note)
    @bans.add(note)
  }
}

// Pins a flick, or unpins it. Returns false if there's no room for it.
pub fn Phrase.toggle_pin(edit self, pin: Flick) -> Bool {
  claim identical(self, Phrase { ..old self, pins: @pins })
  claim result
    == ((old @pins).has(pin)
      or ((old @pins).size < max_pins
        and 0 <= pin.step < @steps
        and is_near_grid(pin.pitch, pin_reach)))
  claim every other: Flick {
    @pins.has(other) == ((old @pins).has(other) != (result and other == pin))
  }

  if @pins.swap_remove(pin) { return true }
  has_room = @pins.size < max_pins and 0 <= pin.step < @steps and is_near_grid(pin.pitch, pin_reach)
  if has_room { @pins.add(pin) }
  has_room
}

// Marks a step as silent, which erases its notes.
pub fn Phrase.silence(edit self, step: Int) {
  claim @silent_steps.has(step) == (0 <= step < @steps)
  claim has_same_other_steps(self, old self, step) and has_same_overrules(self, old self)

  if step < 0 or step >= @steps { return }
  @notes.retain(note => note.step != step)
  @silent_steps.add(step)
}

pub fn Phrase.toggle_silence(edit self, step: Int) {
  claim @silent_steps.has(step) == (0 <= step < @steps and not (old @silent_steps).has(step))
  claim has_same_other_steps(self, old self, step) and has_same_overrules(self, old self)

  if @silent_steps.has(step) { @silent_steps.swap_remove(step) } else { @silence(step) }
}

// The order in which the notes were drawn makes no difference to this.
pub fn Phrase.notes_in_order(self) -> List<Note> { @notes.keys().sorted() }

// A shorter loop loses its end, and a longer one is filled by repeating the phrase.
pub fn Phrase.resized(self, steps: LoopLength) -> Phrase {
  claim result.steps == steps and repeats_until(result, self, steps)
  claim every note: Note {
    result.bans.has(note)
      == (0 <= note.step < steps and @bans.has(Note { ..note, step: note.step % @steps }))
  }

  claim repeats_pins(result.pins, self, steps, -pin_reach)

  var resized = Phrase(steps)
  for step in 0..steps {
    invariant resized.steps == steps and repeats_until(resized, self, step)

    original = step % @steps
    if @silent_steps.has(original) { resized.silence(step) }
    for pitch in 0..pitch_count {
      invariant every note: Note {
        resized.notes.has(note)
          == ((0 <= note.step < step or (note.step == step and note.pitch < pitch))
            and @notes.has(Note { ..note, step: note.step % @steps }))
      }

      if @notes.has(Note { step: original, pitch }) { resized.draw(Note { step, pitch }) }
    }
  }

  Phrase { ..resized, bans: @repeated_bans(steps), pins: @repeated_pins(steps) }
}

fn Phrase.repeated_bans(self, steps: LoopLength) -> Set<Note> {
  claim every note: Note {
    result.has(note)
      == (0 <= note.step < steps and @bans.has(Note { ..note, step: note.step % @steps }))
  }

  var bans = Set<Note>()
  for step in 0..steps {
    for pitch in -ban_reach..pitch_count + ban_reach {
      invariant every note: Note {
        bans.has(note)
          == ((0 <= note.step < step or (note.step == step and note.pitch < pitch))
            and @bans.has(Note { ..note, step: note.step % @steps }))
      }

      if @bans.has(Note { step: step % @steps, pitch }) { bans.add(Note { step, pitch }) }
    }
  }

  bans
}

fn Phrase.repeated_pins(self, steps: LoopLength) -> Set<Flick> {
  claim result.size <= max_pins and repeats_pins(result, self, steps, -pin_reach)

  if steps <= @steps { return @pins.filter(pin => pin.step < steps) }
  var pins = copy @pins
  for step in @steps..steps {
    invariant repeats_pins(pins, self, step, -pin_reach)

    for pitch in -pin_reach..pitch_count + pin_reach {
      invariant repeats_pins(pins, self, step, pitch)

      if pins.size < max_pins and @pins.has(Flick { step: step % @steps, pitch }) {
        pins.add(Flick { step, pitch })
      }
    }
  }

  pins
}

// Whether these are the original's pins, round and round up to a step and a pitch. A repeat is left
// out only when there's no room, and all that are kept come before it.
spec fn repeats_pins(pins: Set<Flick>, original: Phrase, step: Int, pitch: Int) -> Bool {
  every pin: Flick {
    is_due = pin.step >= 0
      and comes_before(pin, step, pitch)
      and original.pins.has(Flick { ..pin, step: pin.step % original.steps })
    if pins.has(pin) {
      is_due
    } else {
      not is_due
        or (pin.step >= original.steps
          and pins.size == max_pins
          and every kept in pins { comes_before(kept, pin.step, pin.pitch) })
    }
  }
}

// By step, and then from low to high.
spec fn comes_before(pin: Flick, step: Int, pitch: Int) -> Bool {
  pin.step < step or (pin.step == step and pin.pitch < pitch)
}

// Whether a phrase has the original's silences and notes, round and round until `end`, and no more.
spec fn repeats_until(phrase: Phrase, original: Phrase, end: Int) -> Bool {
  has_silences = every step: Int {
    phrase.silent_steps.has(step)
      == (0 <= step < end and original.silent_steps.has(step % original.steps))
  }

  has_silences and every note: Note {
    phrase.notes.has(note)
      == (0 <= note.step < end
        and original.notes.has(Note { ..note, step: note.step % original.steps }))
  }
}
