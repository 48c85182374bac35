// The pieces that the player has worked on, with the latest first. Each is as notation.stet writes
// it, so one that this version of the page can't read is still kept.

// Puts an edited piece in place of what it was. `after` is none if there's nothing left to keep.
pub fn revised(shelf: [Text], before: Text, after: Text?) -> List<Text> {
  // An edit costs no piece but the one that was edited. If another tab has edited that one since,
  // both tabs' versions are kept.
  claim every piece in shelf { piece == before or result.has(piece) }
  claim if after is some(piece) { result.first() == piece }
  claim every piece in result { after == piece or (piece != before and shelf.has(piece)) }

  others = shelf.filter(piece => piece != before and after != piece)
  if after is some(piece) { [piece] + others } else { others }
}

expect revised(["a", "b", "c"], "b", "c") == ["c", "a"]

pub fn without(shelf: [Text], removed: Text) -> List<Text> {
  claim every piece: Text { result.has(piece) == (shelf.has(piece) and piece != removed) }

  shelf.filter(piece => piece != removed)
}

// Puts a removed piece back, ahead of the `older` pieces that came after it.
pub fn restored(shelf: [Text], removed: Text, older: Size) -> List<Text> {
  claim every piece: Text { result.has(piece) == (shelf.has(piece) or piece == removed) }
  claim result.size == shelf.size + (if shelf.has(removed) { 0 } else { 1 })

  var pieces: List<Text> = shelf
  if not shelf.has(removed) { pieces.insert(max(0, shelf.size - older), removed) }
  pieces
}

expect restored(["new", "a", "c"], "b", 1) == ["new", "a", "b", "c"]
expect restored(["c"], "a", 2) == ["a", "c"]
