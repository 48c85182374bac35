// A piece as one line of text, which is what's saved and what goes in a link. For example:
//
//     2:0,5:-1/35,.,2,_,4,.,a,./major/130/every_note/any
//
// That's the wand's delays, the phrase's steps, the scale, the tempo, the aim and the flick limit.
// Pins and bans are written in their steps, so a link that's cut short can't pass for one with
// fewer.
import ./echoes { Flick }
import ./phrase { LoopLength, Note, Phrase }
import ./piece { Piece, Tempo, loop_lengths }
import ./scale { Scale }
import ./search { Aim, FlickLimit }
import ./wand { Delay, Wand }

pub fn write(piece: Piece) -> Text {
  delays = piece.wand.delays.map(delay => "{delay.steps}:{delay.shift}").join(",")
  steps = List.filled_by(piece.phrase.steps, step => write_step(step, piece.phrase)).join(",")
  limit = if piece.flick_limit is some(count) { "{count}" } else { "any" }
  "{delays}/{steps}/{piece.scale.name}/{piece.tempo}/{piece.aim.name}/{limit}"
}

// A step is its pitches as hexadecimal digits, or "." if it's empty, or "_" if it's silent. Then
// come "p" and a pitch for each pin, and "x" and a pitch for each ban, as in "35p4x-2x11". Those
// pitches are in decimal, since they may be beyond the grid.
fn write_step(step: Int, phrase: Phrase) -> Text {
  write_notes(step, phrase)
    + write_marks("p", phrase.pins.map(pin => pin.cell()), step)
    + write_marks("x", phrase.bans.keys(), step)
}

fn write_marks(letter: Str, cells: [Note], step: Int) -> Text {
  pitches = cells.filter(cell => cell.step == step).map(cell => cell.pitch)
  pitches.sorted().map(pitch => "{letter}{pitch}").join("")
}

fn write_notes(step: Int, phrase: Phrase) -> Text {
  if phrase.silent_steps.has(step) { return "_" }
  notes = phrase.notes_in_order().filter(note => note.step == step)
  if notes.is_empty() { "." } else { notes.map(note => note.pitch.hex(1)).join("") }
}

// Accepts only what `write` writes, so a damaged link is refused and never half understood.
pub fn parse(text: Str) -> Piece? {
  [delays, steps, scale, tempo, aim, limit] = text.split('/').list() else return none
  piece = Piece {
    wand: try Wand.from(delays.split(',').list().filter_map(parse_delay)),
    phrase: try parse_steps(steps.split(',').list()),
    scale: try Scale.from_name(scale),
    tempo: try Tempo.of(try tempo.to_int()),
    aim: try Aim.from_name(aim),
    flick_limit: if limit == "any" { none } else { FlickLimit.of(try limit.to_int()) },
  }

  if loop_lengths.has(piece.phrase.steps) and write(piece) == text { piece } else { none }
}

fn parse_delay(text: Str) -> Delay? {
  (steps, some(shift)) = text.cut(':') else return none
  Delay.from(try steps.to_int(), try shift.to_int())
}

pub fn parse_steps(words: [Str]) -> Phrase? {
  var phrase = Phrase(try LoopLength.of(words.size))
  for step, word in words {
    bans = word.split('x').list()
    pins = bans[0].split('p').list()
    notes = pins[0]
    if notes == "_" { phrase.silence(step) }
    for digit in notes.bytes {
      if digit.to_digit(16) is some(pitch) { phrase.draw(Note { step, pitch }) }
    }

    for pitch in pins[1..] {
      if not phrase.toggle_pin(Flick { step, pitch: try pitch.to_int() }) { return none }
    }

    for pitch in bans[1..] { phrase.toggle_ban(Note { step, pitch: try pitch.to_int() }) }
  }

  phrase
}
