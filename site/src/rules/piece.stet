// Everything that the player has chosen. The flicks aren't here, since they follow from the rest.
import ./phrase { Phrase }
import ./scale { Scale }
import ./search { Aim, FlickLimit }
import ./wand { Wand }

pub const loop_lengths = [8, 12, 16, 24, 32]
pub const slowest_tempo = 40
pub const fastest_tempo = 200

// In beats a minute, where a beat is two steps.
pub type Tempo = Int where slowest_tempo <= it <= fastest_tempo

pub data Piece {
  phrase: Phrase,
  wand: Wand,
  scale: Scale = :pentatonic,
  tempo: Tempo = 130,
  aim: Aim = :every_note,
  flick_limit: FlickLimit? = none,
}

pub fn Piece.step_seconds(self) -> F64 { 30.0 / F64(@tempo) }
