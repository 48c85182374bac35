import ./conjure { conjure }
import ./examples { wand_of }
import ./helpers { phrase_of }

test "given only a conjured phrase, it finds a wand as good as the one that made it" {
  conjured = conjure(each(0..12))
  found = better_wand(Piece { ..conjured, wand: wand_of([(15, 0), (16, 5)]) }) else panic("no wand")
  expect burden(conjured, found, usual_effort) <= burden(conjured, conjured.wand, usual_effort)
}

test "a phrase with no hops gets no wand" {
  phrase = each(Phrase(8), phrase_of(8, [(3, 3)]), phrase_of(8, [(0, 0), (1, 10)]))
  expect better_wand(Piece { phrase, wand: wand_of([(1, 0), (2, 0)]) }) is none
}
