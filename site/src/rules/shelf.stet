// The shelf is the list of pieces that the player has worked on, with the latest first. The
// Spellbook shows it in rows, and entries that match share a row.

// `id` says which piece it is, since two may be alike. `text` is as notation.stet writes it, so a
// piece that this version of the page can't read is still kept.
pub data Entry { id: Int, text: Text }

// Where something is on the shelf, as the number of other entries that come after it. It's counted
// from the end because edited pieces go in at the front, and mustn't shift it.
pub type Place = Size

fn place_at(shelf: [Entry], at: Int, own: [Entry]) -> Place {
  shelf[at..].count(entry => not own.has(entry))
}

fn inserted(shelf: [Entry], added: [Entry], place: Place) -> List<Entry> {
  at = max(0, shelf.size - place)
  shelf[..at] + added + shelf[at..]
}

// Two tabs that make the same edit list it twice, and then this is the older copy's place.
pub fn place_of(shelf: [Entry], entry: Entry) -> Place? {
  place_at(shelf, try shelf.find_last_where(it => it == entry), [entry])
}

pub data Row { entries: List<Entry>, place: Place }

pub fn row_of(shelf: [Entry], text: Text) -> Row? {
  at = try shelf.find_where(entry => entry.text == text)
  entries = shelf.filter(entry => entry.text == text)
  Row { place: place_at(shelf, at, entries), entries }
}

spec fn copies(shelf: [Entry], entry: Entry) -> Int { shelf.count(it => it == entry) }

// Puts an edited piece in place of what it was. `after` is none if there's nothing left to keep.
pub fn revised(shelf: [Entry], before: Entry, after: Entry?) -> List<Entry> {
  claim if after is some(entry) { result.first() == entry }

  // An edit costs no piece but the one that was edited. If another tab has edited that one since,
  // both tabs' versions are kept.
  claim every entry: Entry {
    copies(result, entry)
      == copies(shelf, entry)
        - (if entry == before and shelf.has(before) { 1 } else { 0 })
        + (if after == entry { 1 } else { 0 })
  }

  var rest: List<Entry> = shelf
  if shelf.find(before) is some(own) { _ = rest.remove(own) }
  if after is some(entry) { [entry] + rest } else { rest }
}

// Takes off an edited piece, and returns the original to its place, if it had one.
pub fn reverted(shelf: [Entry], edited: Entry, original: Entry, place: Place?) -> List<Entry> {
  claim every entry: Entry {
    copies(result, entry)
      == copies(shelf, entry)
        - (if entry == edited and shelf.has(edited) { 1 } else { 0 })
        + (if entry == original and place is not none { 1 } else { 0 })
  }

  rest = revised(shelf, edited, none)
  if place is some(own) { inserted(rest, [original], own) } else { rest }
}

// Takes off a whole row.
pub fn without(shelf: [Entry], removed: Text) -> List<Entry> {
  claim every entry: Entry {
    result.has(entry) == (shelf.has(entry) and entry.text != removed)
  }

  shelf.filter(entry => entry.text != removed)
}

// Puts a row's entries back in its place.
pub fn restored(shelf: [Entry], removed: [Entry], place: Place) -> List<Entry> {
  claim every entry: Entry {
    result.has(entry) == (shelf.has(entry) or removed.has(entry))
  }

  claim result.size == shelf.size + removed.count(entry => not shelf.has(entry))

  inserted(shelf, removed.filter(entry => not shelf.has(entry)), place)
}
