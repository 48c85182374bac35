// Pieces to start from.
import ./notation
import ./phrase { Phrase }
import ./piece { Piece }
import ./wand { wand_of }

pub data Example { key title: Text, piece: Piece }

pub const examples: List<Example> = [
  Example {
    title: "First lesson",
    piece: Piece {
      wand: wand_of([(2, 0), (5, 2), (8, 4), (12, 1)]),
      phrase: tune("35 2 6 5 4 . 47 _ 15 6 4 7 8 . 9 _"),
    },
  },
  Example {
    title: "Three blind mice",
    piece: Piece {
      wand: wand_of([(3, 0), (5, -1), (7, -2)]),
      phrase: tune("2 . 1 . 0 . _ _ 2 . 1 . 0 . _ _ 4 . 3 3 2 . _ _ 4 . 3 3 2 . _ _"),
      scale: :major,
      tempo: 160,
      aim: :no_strays,
    },
  },
  Example {
    title: "Fate at the door",
    piece: Piece {
      wand: wand_of([(4, 0), (5, 0), (6, 0), (7, -2)]),
      phrase: tune("_ 4 4 4 2 . . . _ 3 3 3 1 . . ."),
      scale: :minor,
      tempo: 170,
    },
  },
  Example {
    title: "The master's prelude",
    piece: Piece {
      wand: wand_of([(1, 0), (4, 0), (9, 0), (12, 0)]),
      phrase: tune("0 2 4 7 9 4 7 9 0 2 4 7 9 4 7 9 0 1 5 8 a 5 8 a 0 1 5 8 a 5 8 a"),
      scale: :major,
      tempo: 140,
    },
  },
  Example {
    title: "Rain on the tower",
    piece: Piece {
      wand: wand_of([(1, 0), (3, -1), (6, -3), (10, -5), (14, 1)]),
      phrase: tune("8 . 7 4 . 5 9 a 8 3 . 6 5 9 4 4 . 2 9 a 8 0 _ 6"),
      scale: :hirajoshi,
      tempo: 110,
    },
  },
  Example {
    title: "Marching brooms",
    piece: Piece {
      wand: wand_of([(2, 0), (5, 0), (8, 3), (9, 5)]),
      phrase: tune("0 . 4 06 2 _ 3 25 0 . 5 07 1 _ 3 15"),
      scale: :minor_pentatonic,
      tempo: 180,
    },
  },
]

// Each word is a step, as notation.stet writes it.
fn tune(text: Str) -> Phrase {
  notation.parse_steps(text.split(' ').list()) else panic("not a phrase")
}
