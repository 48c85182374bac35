// The pieces that the player has worked on, with the latest first.

// `id` says which piece it is, since two may be alike. `text` is as notation.stet writes it, so a
// piece that this version of the page can't read is still kept.
pub data Entry { id: Int, text: Text }

spec fn copies(shelf: [Entry], entry: Entry) -> Int { shelf.count(it => it == entry) }

// Puts an edited piece in place of what it was. `after` is none if there's nothing left to keep.
pub fn revised(shelf: [Entry], before: Entry, after: Entry?) -> List<Entry> {
  // An edit costs no piece but the one that was edited. If another tab has edited that one since,
  // both tabs' versions are kept.
  claim every entry in shelf { entry == before or result.has(entry) }
  claim if after is some(entry) { result.first() == entry }
  claim every entry: Entry {
    copies(result, entry)
      == copies(shelf, entry)
        - (if entry == before and shelf.has(before) { 1 } else { 0 })
        + (if after == entry { 1 } else { 0 })
  }

  var entries: List<Entry> = shelf
  if shelf.find(before) is some(own) { _ = entries.remove(own) }
  if after is some(entry) { [entry] + entries } else { entries }
}

// Takes off an edited piece, and returns the original to just ahead of the `older` ones. That's
// none if the original wasn't listed.
pub fn reverted(shelf: [Entry], edited: Entry, original: Entry, older: Size?) -> List<Entry> {
  claim every entry: Entry {
    copies(result, entry)
      == copies(shelf, entry)
        - (if entry == edited and shelf.has(edited) { 1 } else { 0 })
        + (if entry == original and older is not none { 1 } else { 0 })
  }

  var entries = revised(shelf, edited, none)
  if older is some(count) { entries.insert(max(0, entries.size - count), original) }
  entries
}

// Pieces that match share a row of the Spellbook, so they're removed together.
pub fn without(shelf: [Entry], removed: Text) -> List<Entry> {
  claim every entry: Entry {
    result.has(entry) == (shelf.has(entry) and entry.text != removed)
  }

  shelf.filter(entry => entry.text != removed)
}

// Puts removed pieces back, ahead of the `older` pieces that came after them.
pub fn restored(shelf: [Entry], removed: [Entry], older: Size) -> List<Entry> {
  claim every entry: Entry {
    result.has(entry) == (shelf.has(entry) or removed.has(entry))
  }

  claim result.size == shelf.size + removed.count(entry => not shelf.has(entry))

  at = max(0, shelf.size - older)
  shelf[..at] + removed.filter(entry => not shelf.has(entry)) + shelf[at..]
}
