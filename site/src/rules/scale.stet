// Turns degrees of a scale into names and frequencies. Every scale starts on middle C.

const middle_c_hertz = 261.6256
const middle_c_octave = 4
const letters: List<Text> = ["C", "D♭", "D", "E♭", "E", "F", "G♭", "G", "A♭", "A", "B♭", "B"]

pub table Scale    | label: Str         | semitones: [Int] {
  pentatonic       | "Pentatonic"       | [0, 2, 4, 7, 9]
  minor_pentatonic | "Minor pentatonic" | [0, 3, 5, 7, 10]
  hirajoshi        | "Hirajoshi"        | [0, 2, 3, 7, 8]
  major            | "Major"            | [0, 2, 4, 5, 7, 9, 11]
  minor            | "Minor"            | [0, 2, 3, 5, 7, 8, 10]
}

fn Scale.semitones_above_middle_c(self, pitch: Int) -> Int {
  12 * pitch.floor_div(@semitones.size) + @semitones[pitch.floor_mod(@semitones.size)]
}

pub fn Scale.name_of(self, pitch: Int) -> Text {
  semitones = @semitones_above_middle_c(pitch)
  "{letters[semitones.floor_mod(12)]}{middle_c_octave + semitones.floor_div(12)}"
}

pub fn Scale.hertz_of(self, pitch: Int) -> F64 {
  middle_c_hertz * 2.0.pow(F64(@semitones_above_middle_c(pitch)) / 12.0)
}

expect [-1, 0, 4, 5, 10].map(pitch => Scale.pentatonic.name_of(pitch))
  == ["A3", "C4", "A4", "C5", "C6"]

expect Scale.minor.name_of(9) == "E♭5"
expect [-2, 5].map(pitch => Scale.major.hertz_of(pitch).to_fixed(2)) == ["220.00", "440.00"]
