// What's heard at each step of the loop.
import ./echoes { Flick, landing }
import ./phrase { Note, Phrase }
import ./plan { Plan }

// Without its echoes, a spell is still released late, but isn't repeated. `as_drawn` leaves the
// wand out, and plays the phrase for comparison.
pub table Listening | label: Str       | hint: Str {
  with_echoes       | "With echoes"    | "Hear all that the wand sounds"
  without_echoes    | "Without echoes" | "Hear only each flick's late release"
  as_drawn          | "As drawn"       | "Hear your phrase, with no wand"
}

// Whether the wand's delay at this position is heard.
pub table Listening.hears(self, delay: Int) -> Bool {
  :with_echoes    | _ => true
  :without_echoes | 0 => true
  _               | _ => false
}

// `delay` is the position of the delay that sounds it, or none if the wand doesn't.
pub data Tone { pitch: Int, delay: Int? }

// A flick that's heard by itself need not be in the plan, so it may land on a silent step or a ban.
pub fn is_forbidden(note: Note, phrase: Phrase) -> Bool {
  phrase.silent_steps.has(note.step) or phrase.bans.has(note)
}

spec fn is_from(flick: Flick, tone: Tone, step: Int, plan: Plan) -> Bool {
  tone.delay is some(delay)
    and 0 <= delay < plan.wand.delays.size
    and landing(flick, plan.wand.delays[delay], plan.phrase.steps)
      == Note { step, pitch: tone.pitch }
}

// How many times a tone is to be struck at a step. This doesn't call `hears` or `is_forbidden`, so
// that a slip there can't change the claim too.
spec fn strikes_due(tone: Tone, step: Int, plan: Plan, listening: Listening, solo: Flick?) -> Int {
  note = Note { step, pitch: tone.pitch }
  is_free = not plan.phrase.silent_steps.has(step) and not plan.phrase.bans.has(note)
  echoes = match solo {
    none => plan.echoes.count(echo => echo.note == note and tone.delay == echo.delay)
    some(flick) => if is_free and is_from(flick, tone, step, plan) { 1 } else { 0 }
  }

  match listening {
    :with_echoes => echoes
    :without_echoes => if tone.delay == 0 { echoes } else { 0 }
    :as_drawn => if tone.delay is none and plan.phrase.notes.has(note) { 1 } else { 0 }
  }
}

// With a `solo`, the wand sounds that flick in place of the plan's.
pub fn tones_at(step: Int, plan: Plan, listening: Listening, solo: Flick? = none) -> List<Tone> {
  // The wand sounds only the plan's flicks, and during a solo, no flick but that one.
  claim every tone in result {
    listening == :as_drawn or match solo {
      none => any flick in plan.flicks { is_from(flick, tone, step, plan) }
      some(flick) => is_from(flick, tone, step, plan)
    }
  }

  // No echo of the plan is lost, unless another flick is the solo.
  claim every echo in plan.echoes {
    is_wanted = solo is none or solo == plan.flicks[echo.flick]
    if listening == :with_echoes and echo.note.step == step and is_wanted {
      result.has(Tone { pitch: echo.note.pitch, delay: echo.delay })
    }
  }

  // Each way of listening strikes all of its notes, once each, and nothing else.
  claim every tone: Tone {
    result.count(struck => struck == tone) == strikes_due(tone, step, plan, listening, solo)
  }

  // However the player listens, nothing is struck in a silence, and no banned note is struck.
  claim if plan.phrase.silent_steps.has(step) { result.is_empty() }
  claim every tone in result { not plan.phrase.bans.has(Note { step, pitch: tone.pitch }) }

  if listening == :as_drawn {
    notes = plan.phrase.notes.keys().filter(note => note.step == step)
    return notes.map(note => Tone { pitch: note.pitch, delay: none })
  }

  if solo is some(flick) { return solo_tones(step, plan, listening, flick) }

  echoes = plan.echoes.filter(echo => echo.note.step == step and listening.hears(echo.delay))
  echoes.map(echo => Tone { pitch: echo.note.pitch, delay: echo.delay })
}

fn solo_tones(step: Int, plan: Plan, listening: Listening, flick: Flick) -> List<Tone> {
  proved require listening != :as_drawn
  claim every tone: Tone {
    result.count(struck => struck == tone) == strikes_due(tone, step, plan, listening, flick)
  }

  var tones = List<Tone>()
  for index, delay in plan.wand.delays {
    invariant every tone: Tone {
      is_done = tone.delay is some(position) and position < index
      tones.count(struck => struck == tone)
        == (if is_done { strikes_due(tone, step, plan, listening, flick) } else { 0 })
    }

    note = landing(flick, delay, plan.phrase.steps)
    if note.step == step and listening.hears(index) and not is_forbidden(note, plan.phrase) {
      tones.push(Tone { pitch: note.pitch, delay: index })
    }
  }

  tones
}

const longest_ring = 8

// How many steps a tone that's struck here may ring for, so that it doesn't hang over a silence.
pub fn ring_steps(step: Int, phrase: Phrase) -> Int {
  claim 1 <= result <= longest_ring
  claim every later in 1..result { not phrase.silent_steps.has((step + later) % phrase.steps) }
  claim result == longest_ring or phrase.silent_steps.has((step + result) % phrase.steps)

  for later in 1..longest_ring {
    if phrase.silent_steps.has((step + later) % phrase.steps) { return later }
  }

  longest_ring
}

expect [2, 10, 15, 0].map(step => ring_steps(step, Phrase.from(16, [], [1]))) == [8, 7, 2, 1]
