// Each letter is a piece of its own.
fn entries(letters: Str) -> List<Entry> {
  letters.split(' ').list().map(text => Entry { id: text[0], text })
}

test "a piece that's edited to match another is kept beside it" {
  double = Entry { id: 'b', text: "c" }
  expect revised(entries("a b c"), entries("b")[0], double) == [double] + entries("a c")
}

expect restored(entries("n a c"), entries("b"), 1) == entries("n a b c")
expect restored(entries("c"), entries("a"), 2) == entries("a c")

test "an edit that's reverted gives way to the original, where that was listed" {
  (edited, original) = (Entry { id: 'b', text: "x" }, entries("b")[0])
  expect reverted([edited] + entries("a c"), edited, original, 1) == entries("a b c")
  expect reverted([edited] + entries("a c"), edited, original, none) == entries("a c")
}

test "an entry's place counts one that only matches it, and their row's place doesn't" {
  (own, double) = (entries("b")[0], Entry { id: 'x', text: "b" })
  shelf = entries("a b c") + [double] + entries("d")
  expect place_of(shelf, own) == 3 and place_of(shelf, double) == 1
  expect row_of(shelf, "b") == Row { entries: [own, double], place: 2 }
  expect place_of(shelf, entries("z")[0]) is none and row_of(shelf, "z") is none
}
