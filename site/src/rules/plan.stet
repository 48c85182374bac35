// A set of flicks, and how what they sound compares with the phrase.
import ./echoes { Echo, Flick, are_traced, echoes_of, is_allowed, keeps_bans }
import ./phrase { Note, Phrase }
import ./wand { Wand }

// All that the page draws, counts and plays comes from a Plan, so the brief's rules are stated
// here.
pub type Plan {
  pub readonly phrase: Phrase,
  pub readonly wand: Wand,
  pub readonly flicks: List<Flick>,
  pub readonly echoes: List<Echo>,
  pub readonly missing: Set<Note>,
  pub readonly strays: Set<Note>,
}
  claim are_traced(@echoes, @flicks, @wand.delays, @phrase.steps)
  claim @echoes.size == @flicks.size * @wand.delays.size
  claim every echo in @echoes { not @phrase.silent_steps.has(echo.note.step) }
  claim every echo in @echoes { not @phrase.bans.has(echo.note) }
  // The same is said again from the flicks' side, in terms that share no code with the echoes.
  claim every flick in @flicks {
    every delay in @wand.delays {
      not @phrase.silent_steps.has((flick.step + delay.steps) % @phrase.steps)
    }
  }
  claim every flick in @flicks { keeps_bans(flick, @wand, @phrase) }
  claim every flick in @flicks { 0 <= flick.step < @phrase.steps }
  claim every note: Note {
    @missing.has(note) == (@phrase.notes.has(note) and not is_sounded(note, @echoes))
  }
  claim every note: Note {
    @strays.has(note) == (is_sounded(note, @echoes) and not @phrase.notes.has(note))
  }

spec fn is_sounded(note: Note, echoes: [Echo]) -> Bool {
  any echo in echoes { echo.note == note }
}

// A search may propose any flicks at all. Those that would break a silence or a ban are dropped
// here.
pub fn Plan.new(phrase: Phrase, wand: Wand, proposed: [Flick]) -> Plan {
  claim identical(result.phrase, phrase) and identical(result.wand, wand)
  claim result.flicks == proposed.filter(flick => is_allowed(flick, wand, phrase))

  flicks = proposed.filter(flick => is_allowed(flick, wand, phrase))
  echoes = echoes_of(flicks, wand.delays, phrase.steps)
  sounded = Set.of(echoes.map(echo => echo.note))
  missing = phrase.notes.difference(sounded)
  strays = sounded.difference(phrase.notes)
  Plan { phrase, wand, flicks, echoes, missing, strays }
}

// How many of the phrase's notes are sounded.
pub fn Plan.covered(self) -> Int {
  claim result == @phrase.notes.keys().count(note => is_sounded(note, @echoes))

  // The figures on the page add up, and a phrase is never called covered while a note is unheard.
  claim result + @missing.size == @phrase.notes.size
  claim (result == @phrase.notes.size) == every note in @phrase.notes { is_sounded(note, @echoes) }

  // The missing notes and the unheard ones each contain the other, so there are as many of each.
  spec unheard = @phrase.notes.keys().filter(note => not is_sounded(note, @echoes))
  proof pigeonhole(@missing.keys(), note => note, unheard)
  proof pigeonhole(unheard, note => note, @missing.keys())
  prove @missing.size == unheard.size
  prove unheard.size + @phrase.notes.keys().count(note => is_sounded(note, @echoes))
    == @phrase.notes.size
  @phrase.notes.size - @missing.size
}

pub fn Plan.echoes_on(self, note: Note) -> List<Echo> { @echoes.filter(echo => echo.note == note) }
