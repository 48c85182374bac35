import random
import ./conjure { conjure }
import ./helpers { phrase_of, with_bans, with_pins }
import ./notation
import ./wand { wand_of }

test "given only a conjured phrase, it finds a wand as good as the one that made it" {
  conjured = conjure(each(0..12))
  found = better_wand(Piece { ..conjured, wand: wand_of([(15, 0), (16, 5)]) }) else panic("no wand")
  burdens =
    [found, conjured.wand].map(it => burden(plan_with(conjured, it, usual_effort), conjured.aim))
  expect burdens[0] <= burdens[1]
}

test "a phrase with no hops gets no wand" {
  phrase = each(Phrase(8), phrase_of(8, [(3, 3)]), phrase_of(8, [(0, 0), (1, 10)]))
  expect better_wand(Piece { phrase, wand: wand_of([(1, 0), (2, 0)]) }) is none
}

test "when the aim is every note, a fitted wand never covers fewer" {
  var rng = random.new(each(0..4))
  phrase = phrase_of(32, List.filled_by(32, step => (step, rng.below(11))))
  wand = wand_of([(1, 0), (3, -1), (6, -3), (10, -5), (14, 1)])
  fitted = better_wand(Piece { phrase, wand }) else wand
  covered =
    [wand, fitted].map(it => best_within(find_plans(phrase, it, :every_note), none).covered())
  expect covered[1] >= covered[0]
}

test "a perfect spell isn't given up to save flicks" {
  phrase = phrase_of(16, [(0, 0), (1, 0), (8, 2), (9, 0), (9, 2), (10, 0), (12, 2), (13, 2)])
  wand = wand_of([(1, 0), (2, 0)])
  fitted = better_wand(Piece { phrase, wand }) else wand
  plan = best_within(find_plans(phrase, fitted, :every_note), none)
  expect (plan.missing.size, plan.strays.size) == (0, 0)
}

test "a wand that would send a pin into a silence or a ban is passed over for one that's still better" {
  twinkle = notation.parse(
    "2:0,5:2,8:4,12:1/0,0,4,4,5,5,4,.,3,3,2,2,1,1,0,_/major/130/every_note/any"
  ) else panic("not a piece")
  unpinned = better_wand(twinkle) else panic("no wand")
  late = unpinned.delays.first_where(delay => delay.steps == 3) else panic("no such repeat")

  var phrase = with_pins(twinkle.phrase, [(12, 0)])
  if each(false, true) {
    phrase.toggle_silence(15)
    phrase = with_bans(phrase, [(15, late.shift)])
  }

  piece = Piece { ..twinkle, phrase }
  (before, after) = (piece.wand, better_wand(piece) else panic("no wand"))
  expect awake_pins(phrase, unpinned, piece.aim).is_empty()
  expect awake_pins(phrase, after, piece.aim).size == 1
  plans = [before, after].map(wand => plan_with(piece, wand, usual_effort))
  expect plans[1].missing.is_empty() and plans[1].strays.size < plans[0].strays.size
}
