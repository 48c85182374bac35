// What a flick of the wand sounds.
import ./phrase { LoopLength, Note, Phrase }
import ./wand { Delay, Wand }

// A flick makes no sound at its own step, so it may be made during a silence. Flicks sort as notes
// do.
pub data Flick { step: Int, pitch: Int }
Flick is Ordered

// Where a flick is on the grid, or beyond it.
pub fn Flick.cell(self) -> Note { Note { step: @step, pitch: @pitch } }
pub fn Flick.at(cell: Note) -> Flick { Flick { step: cell.step, pitch: cell.pitch } }

// A sounded note, with the positions of the one flick and the one delay that it came from.
pub data Echo { note: Note, flick: Int, delay: Int }

pub fn landing(flick: Flick, delay: Delay, steps: LoopLength) -> Note {
  claim 0 <= result.step < steps

  // The note is exactly `delay.steps` after the flick, give or take whole turns of the loop.
  claim (flick.step + delay.steps - result.step) % steps == 0
  claim result.pitch == flick.pitch + delay.shift

  Note { step: (flick.step + delay.steps).floor_mod(steps), pitch: flick.pitch + delay.shift }
}

// The note that each delay sounds. Two delays that are a whole loop apart can sound the same one.
pub fn Flick.notes(self, wand: Wand, steps: LoopLength) -> List<Note> {
  wand.delays.map(delay => landing(self, delay, steps))
}

// The flick that would sound this note by this delay.
pub fn source(note: Note, delay: Delay, steps: LoopLength) -> Flick {
  claim 0 <= result.step < steps
  claim if 0 <= note.step < steps { landing(result, delay, steps) == note }

  Flick { step: (note.step - delay.steps).floor_mod(steps), pitch: note.pitch - delay.shift }
}

// These say what `is_allowed` has to mean, in terms that share no code with it.
pub spec fn keeps_silences(flick: Flick, wand: Wand, phrase: Phrase) -> Bool {
  0 <= flick.step < phrase.steps and every delay in wand.delays {
    not phrase.silent_steps.has((flick.step + delay.steps) % phrase.steps)
  }
}

pub spec fn keeps_bans(flick: Flick, wand: Wand, phrase: Phrase) -> Bool {
  every ban in phrase.bans { not reaches(flick, ban, wand, phrase.steps) }
}

pub spec fn reaches(flick: Flick, note: Note, wand: Wand, steps: LoopLength) -> Bool {
  any delay in wand.delays {
    (flick.step + delay.steps) % steps == note.step and flick.pitch + delay.shift == note.pitch
  }
}

fn breaks_silence(flick: Flick, wand: Wand, phrase: Phrase) -> Bool {
  wand.delays.any(delay => phrase.silent_steps.has(landing(flick, delay, phrase.steps).step))
}

// Whether the flick is in the loop, and none of its echoes lands on a silent step or a ban.
pub fn is_allowed(flick: Flick, wand: Wand, phrase: Phrase) -> Bool {
  // Plan's own claims would all hold if every flick were refused, so this says that no others are.
  claim result == (keeps_silences(flick, wand, phrase) and keeps_bans(flick, wand, phrase))

  0 <= flick.step < phrase.steps
    and not breaks_silence(flick, wand, phrase)
    and (phrase.bans.is_empty()
      or wand.delays.all(delay => not phrase.bans.has(landing(flick, delay, phrase.steps))))
}

// The allowed flicks that would sound this note.
pub fn flicks_reaching(note: Note, wand: Wand, phrase: Phrase) -> List<Flick> {
  // The search tries no others, and if there are none, the page blames the silent steps or the
  // bans.
  claim if 0 <= note.step < phrase.steps {
    every flick: Flick {
      result.has(flick)
        == (keeps_silences(flick, wand, phrase)
          and keeps_bans(flick, wand, phrase)
          and reaches(flick, note, wand, phrase.steps))
    }
  }

  sources = wand.delays.map(delay => source(note, delay, phrase.steps))
  sources.filter(flick => is_allowed(flick, wand, phrase))
}

// Whether the silent steps alone rule out every flick that would sound this note.
pub fn is_walled_off(note: Note, wand: Wand, phrase: Phrase) -> Bool {
  claim if 0 <= note.step < phrase.steps {
    result == every flick: Flick {
      not (reaches(flick, note, wand, phrase.steps) and keeps_silences(flick, wand, phrase))
    }
  }

  wand.delays.all(delay => breaks_silence(source(note, delay, phrase.steps), wand, phrase))
}

spec fn is_traced(echo: Echo, flicks: [Flick], delays: [Delay], steps: LoopLength) -> Bool {
  0 <= echo.flick < flicks.size
    and 0 <= echo.delay < delays.size
    and echo.note.step == (flicks[echo.flick].step + delays[echo.delay].steps).floor_mod(steps)
    and echo.note.pitch == flicks[echo.flick].pitch + delays[echo.delay].shift
    and echo.note == landing(flicks[echo.flick], delays[echo.delay], steps)
}

spec fn count_from(echoes: [Echo], flick: Int, delay: Int) -> Int {
  echoes.count(echo => echo.flick == flick and echo.delay == delay)
}

// Each echo is where its flick and its delay put it, and each such pair has exactly one echo.
pub spec fn are_traced(
  echoes: [Echo],
  flicks: [Flick],
  delays: [Delay],
  steps: LoopLength,
) -> Bool {
  echoes.all(echo => is_traced(echo, flicks, delays, steps)) and every f in 0..flicks.size {
    every d in 0..delays.size { count_from(echoes, f, d) == 1 }
  }
}

pub fn echoes_of(flicks: [Flick], delays: [Delay], steps: LoopLength) -> List<Echo> {
  claim are_traced(result, flicks, delays, steps)
  claim result.size == flicks.size * delays.size

  var echoes = List<Echo>()
  for flick in 0..flicks.size {
    for delay in 0..delays.size {
      invariant every f in 0..flicks.size {
        every d in 0..delays.size {
          count_from(echoes, f, d) == (if f < flick or (f == flick and d < delay) { 1 } else { 0 })
        }
      }

      echoes.push(Echo { note: landing(flicks[flick], delays[delay], steps), flick, delay })
    }
  }

  echoes
}
