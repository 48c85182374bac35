// Which pins are awake, and why the others rest.
import ./echoes { Flick, keeps_bans, keeps_silences, reaches }
import ./phrase { Note, Phrase }
import ./search { Aim }
import ./wand { Wand }

// Why a pin rests, with a note that it would sound.
pub type Rest = silent(Note) | banned(Note) | stray(Note)

// This says what an awake pin is, in terms that share no code with `why_resting`.
pub spec fn is_awake(pin: Flick, wand: Wand, phrase: Phrase, aim: Aim) -> Bool {
  phrase.pins.has(pin)
    and keeps_silences(pin, wand, phrase)
    and keeps_bans(pin, wand, phrase)
    and (aim != :no_strays or keeps_to_notes(pin, wand, phrase))
}

pub spec fn keeps_to_notes(flick: Flick, wand: Wand, phrase: Phrase) -> Bool {
  every delay in wand.delays {
    any note in phrase.notes {
      (flick.step + delay.steps) % phrase.steps == note.step
        and flick.pitch + delay.shift == note.pitch
    }
  }
}

// Returns none if the pin is awake. A stray is named last, since another aim wouldn't cure the
// rest.
pub fn why_resting(pin: Flick, wand: Wand, phrase: Phrase, aim: Aim) -> Rest? {
  claim if phrase.pins.has(pin) { (result is none) == is_awake(pin, wand, phrase, aim) }
  claim if phrase.pins.has(pin) and result is some(rest) {
    match rest {
      :silent(note) => reaches(pin, note, wand, phrase.steps) and phrase.silent_steps.has(note.step)
      :banned(note) => reaches(pin, note, wand, phrase.steps) and phrase.bans.has(note)
      :stray(note) =>
        reaches(pin, note, wand, phrase.steps) and aim == :no_strays and not phrase.notes.has(note)
    }
  }

  notes = pin.notes(wand, phrase.steps)
  if notes.first_where(it => phrase.silent_steps.has(it.step)) is some(note) {
    return :silent(note)
  }

  if notes.first_where(it => phrase.bans.has(it)) is some(note) { return :banned(note) }
  if aim != :no_strays { return none }
  :stray(try notes.first_where(it => not phrase.notes.has(it)))
}

pub fn awake_pins(phrase: Phrase, wand: Wand, aim: Aim) -> List<Flick> {
  claim every pin: Flick { result.has(pin) == is_awake(pin, wand, phrase, aim) }
  claim result.size <= phrase.pins.size

  phrase.pins.keys().filter(pin => why_resting(pin, wand, phrase, aim) is none)
}

pub data Resting { key pin: Flick, reason: Rest }

// By step, and then from low to high.
pub fn resting_pins(phrase: Phrase, wand: Wand, aim: Aim) -> List<Resting> {
  claim every pin in phrase.pins {
    is_awake(pin, wand, phrase, aim) or any it in result { it.pin == pin }
  }

  claim every it in result {
    phrase.pins.has(it.pin) and why_resting(it.pin, wand, phrase, aim) == it.reason
  }

  pins = phrase.pins.keys().sorted()
  pins.filter_map(pin => Resting { pin, reason: try why_resting(pin, wand, phrase, aim) })
}
