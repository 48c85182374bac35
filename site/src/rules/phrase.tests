import ./helpers { with_bans, with_pins }

fn at(step: Int, pitch: Int) -> Note { Note { step, pitch } }

test "a note that's drawn twice is there once" {
  expect Phrase.from(8, [at(3, 1), at(0, 2), at(3, 1)]).notes_in_order() == [at(0, 2), at(3, 1)]
}

test "nothing is drawn outside the loop or on a silent step" {
  note = each(at(-1, 0), at(8, 0), at(0, -1), at(0, pitch_count), at(5, 3))
  expect Phrase.from(8, [note], silent_steps: [5]).notes.is_empty()
}

test "silencing a step erases its notes, and only those" {
  var phrase = Phrase.from(8, [at(2, 1), at(2, 4), at(3, 1)])
  phrase.toggle_silence(2)
  expect phrase == Phrase.from(8, [at(3, 1)], silent_steps: [2])
  phrase.toggle_silence(2)
  expect phrase == Phrase.from(8, [at(3, 1)])
}

test "a longer loop repeats the phrase, and a shorter one cuts it" {
  phrase = Phrase.from(8, [at(1, 1), at(6, 4)], silent_steps: [2, 7])
  expect phrase.resized(12) == Phrase.from(12, [at(1, 1), at(6, 4), at(9, 1)], [2, 7, 10])
  expect phrase.resized(4) == Phrase.from(4, [at(1, 1)], [2])
}

test "banning erases a note, drawing lifts a ban, and erasing and silencing leave bans alone" {
  var phrase = with_bans(Phrase.from(8, [at(2, 1), at(3, 1)]), [(2, 1), (2, -2)])
  expect phrase.notes == Set.of([at(3, 1)])
  phrase.erase(at(2, 1))
  phrase.toggle_silence(2)
  phrase.draw(at(2, 1))
  phrase.toggle_silence(2)
  expect phrase.bans == Set.of([at(2, 1), at(2, -2)])
  phrase.draw(at(2, 1))
  expect phrase.bans == Set.of([at(2, -2)]) and phrase.notes.has(at(2, 1))
}

test "bans are repeated and cut with the phrase, even beyond the grid" {
  phrase = with_bans(Phrase(8), [(1, -10), (6, 20)])
  expect phrase.resized(12).bans == Set.of([at(1, -10), at(6, 20), at(9, -10)])
  expect phrase.resized(4).bans == Set.of([at(1, -10)])
}

test "a longer loop keeps the first 16 pins, by step and then from low to high" {
  phrase = with_pins(Phrase(8), [(7, 0), (2, 15), (2, 3), (2, -5), (0, 9), (0, 1), (0, 4)])
  pins = phrase.resized(32).pins.map(pin => (pin.step, pin.pitch)).sorted()
  expect pins.size == 16 and pins[12..] == [(10, 15), (15, 0), (16, 1), (16, 4)]
  expect phrase.resized(32).resized(8) == phrase and phrase.resized(2).pins.size == 3
}

test "a 17th pin is refused, but one of the 16 can still be unpinned" {
  full = with_pins(Phrase(16), List.filled_by(16, step => (step, 0)))
  var phrase = copy full
  expect not phrase.toggle_pin(Flick { step: 0, pitch: 1 }) and phrase == full
  expect phrase.toggle_pin(Flick { step: 0, pitch: 0 }) and phrase.pins.size == 15
}
