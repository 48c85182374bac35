// What the browser remembers: the piece to open next time, and each piece that the player has made.
import clock
import json { Json }
import storage
import widgets/toasts
import ./rules/examples { examples }
import ./rules/notation
import ./rules/piece { Piece }
import ./rules/shelf { Entry }
import ./rules/timeline { Version }
import ./rules/words

// Each piece's id is at the same place in `ids`. An older page saved none, and then the place will
// do.
data Made { pieces: List<Text> = [], ids: List<Int> = [] }
Made is Json

fn Made.of(entries: [Entry]) -> Made {
  Made { pieces: entries.map(entry => entry.text), ids: entries.map(entry => entry.id) }
}

fn Made.entries(self) -> List<Entry> {
  List.filled_by(@pieces.size, at => Entry { id: @ids.get(at) else at, text: @pieces[at] })
}

live last = storage.slot<Text>("piece", "")
live made = storage.slot("made", Made {})

// A browser that has no list yet may still have a piece.
live entries: List<Entry> = if @made.found is none and not @last.value.is_empty() {
  Made { pieces: [@last.value] }.entries()
} else {
  @made.value.entries()
}

// Pieces that match are shown once.
pub live own_pieces =
  Set.of(@entries.map(entry => entry.text)).keys().filter_map(text => notation.parse(text))

pub fn last_piece() -> Piece? { notation.parse(@last.value) }

// It's random, so that no other tab or visit gives out the same one.
pub fn new_id() -> Int { clock.random_id(1 << 48) }

// The id of the listed piece that's just like this one, or a new one if there's none.
pub fn id_of(piece: Piece) -> Int {
  text = notation.write(piece)
  @entries.first_where(entry => entry.text == text)?.id else new_id()
}

fn entry_for(version: Version) -> Entry {
  Entry { id: version.id, text: notation.write(version.piece) }
}

fn start_list() {
  if @made.found is none { @made.set(Made.of(@entries)) }
}

// Makes this the piece that the next visit opens on.
pub fn remember(piece: Piece) {
  start_list()
  @last.set(notation.write(piece))
}

pub fn save_edit(before: Version, after: Version) {
  replaced = entry_for(before)
  latest: Entry? = if is_worth_listing(after.piece) { entry_for(after) } else { none }
  start_list()
  @made.change(it => it = Made.of(shelf.revised(it.entries(), replaced, latest)))
  remember(after.piece)
}

// How many entries come after this one, if it's listed.
pub fn place_of(version: Version) -> Size? { @entries.reversed().find(entry_for(version)) }

// Saves a return to an earlier version, which is listed where it was then, or not at all.
pub fn save_reversion(before: Version, after: Version, place: Size?) {
  (replaced, original) = (entry_for(before), entry_for(after))
  start_list()
  @made.change(it => it = Made.of(shelf.reverted(it.entries(), replaced, original, place)))
  remember(after.piece)
}

// Takes a piece off the list, and offers to put it back.
pub action remove(piece: Piece) {
  overlap if running

  text = notation.write(piece)
  at = @entries.find_where(entry => entry.text == text) else return
  removed = @entries.filter(entry => entry.text == text)
  older = @entries.size - at - removed.size
  start_list()
  @made.change(it => it = Made.of(shelf.without(it.entries(), text)))

  if await toasts.show_with_button("Removed “{words.title(piece)}”.", "Put it back") {
    @made.change(it => it = Made.of(shelf.restored(it.entries(), removed, older)))
  }
}

fn is_worth_listing(piece: Piece) -> Bool {
  is_blank = piece.phrase.notes.is_empty() and piece.phrase.pins.is_empty()
  not is_blank and examples.all(example => example.piece != piece)
}
