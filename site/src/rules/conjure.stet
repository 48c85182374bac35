// Makes up a piece, by flicking a random wand and writing down what it sounds.
import random { Rng }
import ./echoes { Flick }
import ./phrase { Note, Phrase, pitch_count }
import ./piece { Piece }
import ./scale { Scale }
import ./wand { Wand, wand_of }

const steps = 16
const flick_count = 4
const silence_count = 2

// Any notes of these scales sound well together.
const gentle_scales: List<Scale> = [:pentatonic, :minor_pentatonic, :hirajoshi]

pub fn conjure(seed: Int) -> Piece {
  var rng = random.new(seed)
  wand = random_wand(edit rng)
  var notes = List<Note>()
  for _ in 0..flick_count { notes.append(next_spell(edit rng, wand, notes)) }

  empty_steps =
    List.filled_by(steps, step => step).filter(step => notes.all(note => note.step != step))
  silent_steps = rng.sample(empty_steps, min(silence_count, empty_steps.size))
  scale = gentle_scales[rng.below(gentle_scales.size)]
  Piece {
    phrase: Phrase.from(steps, notes, silent_steps),
    wand,
    scale,
    tempo: 110 + 10 * rng.below(7),
  }
}

fn random_wand(edit rng: Rng) -> Wand {
  var late = 1 + rng.below(3)
  var delays: List<(Int, Int)> = [(late, 0)]
  for _ in 0..3 {
    late += 1 + rng.below(4)
    delays.push((late, rng.below(7) - 3))
  }

  wand_of(delays)
}

// The notes of a flick that stays on the grid, and falls on steps that are still empty if it can.
fn next_spell(edit rng: Rng, wand: Wand, taken: [Note]) -> List<Note> {
  flicks =
    List.filled_by(steps * pitch_count, cell => Flick { step: cell % steps, pitch: cell / steps })
  var spells = flicks.map(flick => flick.notes(wand, steps))
  spells.retain(spell => spell.all(note => 0 <= note.pitch < pitch_count))
  rng.shuffle(edit spells)
  spells.min_by(spell => spell.sum(note => taken.count(other => other.step == note.step)))
    else panic("the shifts are narrower than the grid")
}
