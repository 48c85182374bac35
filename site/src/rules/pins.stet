// Which pins are awake, and why the others rest.
import ./echoes { Flick, landing }
import ./phrase { Note, Phrase }
import ./search { Aim }
import ./wand { Wand }

// Why a pin rests, with a note that it would sound.
pub type Rest = silent(Note) | banned(Note) | stray(Note)

// These say what the ticket does, in terms that share no code with `why_resting`.
spec fn would_sound(pin: Flick, note: Note, wand: Wand, phrase: Phrase) -> Bool {
  any delay in wand.delays {
    (pin.step + delay.steps) % phrase.steps == note.step and pin.pitch + delay.shift == note.pitch
  }
}

pub spec fn is_awake(pin: Flick, wand: Wand, phrase: Phrase, aim: Aim) -> Bool {
  phrase.pins.has(pin) and every delay in wand.delays {
    note = Note { step: (pin.step + delay.steps) % phrase.steps, pitch: pin.pitch + delay.shift }
    not phrase.silent_steps.has(note.step)
      and not phrase.bans.has(note)
      and (aim != :no_strays or phrase.notes.has(note))
  }
}

// Returns none if the pin is awake. A stray is named last, since another aim wouldn't cure the
// rest.
pub fn why_resting(pin: Flick, wand: Wand, phrase: Phrase, aim: Aim) -> Rest? {
  claim if phrase.pins.has(pin) { (result is none) == is_awake(pin, wand, phrase, aim) }
  claim if phrase.pins.has(pin) and result is some(rest) {
    match rest {
      :silent(note) => would_sound(pin, note, wand, phrase) and phrase.silent_steps.has(note.step)
      :banned(note) => would_sound(pin, note, wand, phrase) and phrase.bans.has(note)
      :stray(note) =>
        would_sound(pin, note, wand, phrase) and aim == :no_strays and not phrase.notes.has(note)
    }
  }

  notes = wand.delays.map(delay => landing(pin, delay, phrase.steps))
  if notes.first_where(it => phrase.silent_steps.has(it.step)) is some(note) {
    return :silent(note)
  }

  if notes.first_where(it => phrase.bans.has(it)) is some(note) { return :banned(note) }
  if aim != :no_strays { return none }
  :stray(try notes.first_where(it => not phrase.notes.has(it)))
}

pub fn awake_pins(phrase: Phrase, wand: Wand, aim: Aim) -> List<Flick> {
  claim every pin: Flick { result.has(pin) == is_awake(pin, wand, phrase, aim) }
  claim result.size <= phrase.pins.size

  phrase.pins.keys().filter(pin => why_resting(pin, wand, phrase, aim) is none)
}

pub data Resting { key pin: Flick, reason: Rest }

// By step, and then from low to high.
pub fn resting_pins(phrase: Phrase, wand: Wand, aim: Aim) -> List<Resting> {
  claim every pin in phrase.pins { is_awake(pin, wand, phrase, aim) or any it in result { it.pin == pin } }
  claim every it in result { phrase.pins.has(it.pin) and why_resting(it.pin, wand, phrase, aim) == it.reason }

  pins = phrase.pins.keys().sorted_by(pin => (pin.step, pin.pitch))
  pins.filter_map(pin => Resting { pin, reason: try why_resting(pin, wand, phrase, aim) })
}
