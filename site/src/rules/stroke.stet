// A drag across the phrase. It erases if it began on a note, and otherwise it draws.
import ./phrase { Note, Phrase, has_same_silences, keeps_undrawn_bans }

pub type Stroke { is_erasing: Bool, last: Note }

pub fn Stroke.begin(edit phrase: Phrase, cell: Note) -> Stroke {
  claim has_same_silences(phrase, old phrase) and identical(phrase.pins, (old phrase).pins)
  claim keeps_undrawn_bans(phrase, old phrase)
  claim result.is_erasing == (old phrase).notes.has(cell) and result.last == cell
  claim phrase.notes.has(cell) == (phrase.has_room_for(cell) and not result.is_erasing)
  claim every other: Note {
    other == cell or phrase.notes.has(other) == (old phrase).notes.has(other)
  }

  is_erasing = phrase.notes.has(cell)
  phrase.toggle(cell)
  Stroke { is_erasing, last: cell }
}

// A quick pointer skips cells, so this follows the line from where it last was. Drawing leaves one
// note on each step that it enters, which makes a wobbly drag a melody and not a smear of chords.
pub fn Stroke.extend(edit self, edit phrase: Phrase, cell: Note) {
  claim has_same_silences(phrase, old phrase) and identical(phrase.pins, (old phrase).pins)
  claim keeps_undrawn_bans(phrase, old phrase)

  // A stroke that draws never costs a note, and one that erases never adds one.
  claim @is_erasing == old @is_erasing
  claim every note: Note {
    phrase.notes.has(note) == (old phrase).notes.has(note) or phrase.notes.has(note) != @is_erasing
  }

  across = cell.step - @last.step
  up = cell.pitch - @last.pitch
  count = if @is_erasing { max(across.abs(), up.abs()) } else { across.abs() }
  for done in 1..=count {
    note = Note {
      step: @last.step + share(across, done, count),
      pitch: @last.pitch + share(up, done, count),
    }

    if @is_erasing { phrase.erase(note) } else { phrase.draw(note) }
  }

  @last = cell
}

// The fraction `done / count` of a distance, to the nearest whole number.
fn share(distance: Int, done: Int, count: Int) -> Int {
  (2 * distance * done + count).floor_div(2 * count)
}
