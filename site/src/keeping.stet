// What the browser remembers: the piece to open next time, and the shelf of the player's own.
import clock
import json { Json }
import storage
import widgets/toasts
import ./rules/examples { examples }
import ./rules/notation
import ./rules/piece { Piece }
import ./rules/shelf { Entry, Place, place_of, restored, reverted, revised, row_of, without }
import ./rules/timeline { Version }
import ./rules/words

// Each piece's id is at the same position in `ids`. An older page saved none, and then the position
// will do.
data StoredShelf { pieces: List<Text> = [], ids: List<Int> = [] }
StoredShelf is Json

fn StoredShelf.of(shelf: [Entry]) -> StoredShelf {
  StoredShelf { pieces: shelf.map(entry => entry.text), ids: shelf.map(entry => entry.id) }
}

fn StoredShelf.shelf(self) -> List<Entry> {
  List.filled_by(@pieces.size, at => Entry { id: @ids.get(at) else at, text: @pieces[at] })
}

// Browsers already hold these under their keys, so the keys can't be renamed.
live last = storage.slot<Text>("piece", "")
live stored = storage.slot("made", StoredShelf {})

// The oldest page kept only the last piece. So until a shelf is stored, that piece stands in for
// one.
live shelf: List<Entry> = if @stored.found is none and not @last.value.is_empty() {
  StoredShelf { pieces: [@last.value] }.shelf()
} else {
  @stored.value.shelf()
}

// Call this before either slot is written. Otherwise a last piece that stands in for the shelf
// would be lost, and a piece that's only opened would stand in next, and be listed.
fn ensure_shelf_is_stored() {
  if @stored.found is none { @stored.set(StoredShelf.of(@shelf)) }
}

// The change is made to what's stored just now, which may be another tab's work.
fn change_shelf(change: pure fn([Entry]) -> List<Entry>) {
  ensure_shelf_is_stored()
  @stored.change(it => it = StoredShelf.of(change(it.shelf())))
}

// The piece that each row of the Spellbook shows.
pub live rows =
  Set.of(@shelf.map(entry => entry.text)).keys().filter_map(text => notation.parse(text))

pub fn last_piece() -> Piece? { notation.parse(@last.value) }

// It's random, so that no other tab or visit gives out the same one.
pub fn new_id() -> Int { clock.random_id(1 << 48) }

// The id of the listed piece that's just like this one, or a new one if there's none.
pub fn id_of(piece: Piece) -> Int {
  text = notation.write(piece)
  @shelf.first_where(entry => entry.text == text)?.id else new_id()
}

fn entry_for(version: Version) -> Entry {
  Entry { id: version.id, text: notation.write(version.piece) }
}

pub fn place_on_shelf(version: Version) -> Place? { place_of(@shelf, entry_for(version)) }

// Makes this the piece that the next visit opens on. Saving an edit or a reversion does that too.
pub fn remember(piece: Piece) {
  ensure_shelf_is_stored()
  @last.set(notation.write(piece))
}

pub fn save_edit(before: Version, after: Version) {
  (replaced, edited) = (entry_for(before), entry_for(after))
  listed: Entry? = if is_worth_listing(after.piece) { edited } else { none }
  change_shelf(it => revised(it, replaced, listed))
  @last.set(edited.text)
}

// Saves a return to an earlier version, which is listed in the place that it had, or not at all.
pub fn save_reversion(before: Version, after: Version, place: Place?) {
  (replaced, original) = (entry_for(before), entry_for(after))
  change_shelf(it => reverted(it, replaced, original, place))
  @last.set(original.text)
}

// Takes a piece's row off the shelf, and offers to put it back.
pub action remove(piece: Piece) {
  overlap if running

  text = notation.write(piece)
  row = row_of(@shelf, text) else return
  change_shelf(it => without(it, text))

  if await toasts.show_with_button("Removed “{words.title(piece)}”.", "Put it back") {
    change_shelf(it => restored(it, row.entries, row.place))
  }
}

fn is_worth_listing(piece: Piece) -> Bool {
  is_blank = piece.phrase.notes.is_empty() and piece.phrase.pins.is_empty()
  not is_blank and examples.all(example => example.piece != piece)
}
