import ./conjure { conjure }
import ./examples { examples }
import ./helpers { Sketch, phrase_of, with_bans, with_pins }
import ./wand { wand_of }

const sample = "2:0,5:-1/35,.,2,_,4,.,a,./major/130/every_note/any"

test "the sample means what it says" {
  phrase = phrase_of(8, [(0, 3), (0, 5), (2, 2), (4, 4), (6, 10)], silent_steps: [3])
  expect parse(sample) == Piece { wand: wand_of([(2, 0), (5, -1)]), phrase, scale: :major }
}

test "pins and bans are written in their steps" {
  text = "2:0,5:-1/35p-5p3x-10x4x20,.x0,.p15,_p10x10,.,.,.,./major/130/every_note/any"
  drawn = phrase_of(8, [(0, 3), (0, 5)], silent_steps: [3])
  banned = with_bans(drawn, [(0, 20), (0, 4), (0, -10), (1, 0), (3, 10)])
  expect parse(text)?.phrase == with_pins(banned, [(0, 3), (0, -5), (2, 15), (3, 10)])
  for size in 0..text.size { expect parse(text[..size]) is none }
}

expect examples.all(example => parse(write(example.piece)) == example.piece)

test "any piece reads back" (seed: Int, tempo: Tempo, aim: Aim, flick_limit: FlickLimit?) {
  piece = Piece { ..conjure(seed), tempo, aim, flick_limit }
  expect parse(write(piece)) == piece
}

test "any phrase and wand read back, with their silent steps, pins and bans" (
  sketch: Sketch,
  scale: Scale,
) {
  for steps in loop_lengths {
    piece = Piece { phrase: sketch.phrase(steps), wand: sketch.wand(), scale }
    expect parse(write(piece)) == piece
  }
}

test "text that's cut short is refused" { expect parse(sample[..each(0..sample.size)]) is none }

test "text that breaks a limit is refused" {
  (good, bad) = each(
    ("2:0", "0:0"),
    ("2:0", "2:1"),
    ("5:-1", "2:-1"),
    ("5:-1", "5:-6"),
    (",a,", ",b,"),
    (",a,", ","),
    (",_,", ",_1,"),
    (",a,", ",ax10,"),
    (",a,", ",ax21,"),
    (",a,", ",ax-11,"),
    (",a,", ",ax1x1,"),
    (",a,", ",ax,"),
    (",a,", ",ap16,"),
    (",a,", ",ap-6,"),
    (",a,", ",ax1p1,"),
    (",a,", ",ap-1p0p1p2p3p4p5p6p7p8p9p10p11p12p13p14p15,"),
    ("130", "0"),
    ("any", "17"),
  )
  expect parse(sample.replace(good, bad)) is none
}
