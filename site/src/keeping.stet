// What the browser remembers: the piece to open next time, and each piece that the player has made.
import json { Json }
import storage
import widgets/toasts
import ./rules/examples { examples }
import ./rules/notation
import ./rules/piece { Piece }
import ./rules/shelf
import ./rules/words

data Made { pieces: List<Text> = [] }
Made is Json

live last = storage.slot<Text>("piece", "")
live made = storage.slot("made", Made {})

// A browser that has no list yet may still have a piece.
live texts: List<Text> = if @made.found is none and not @last.value.is_empty() {
  [@last.value]
} else {
  @made.value.pieces
}

pub live own_pieces = @texts.filter_map(text => notation.parse(text))

pub fn last_piece() -> Piece? { notation.parse(@last.value) }

fn start_list() {
  if @made.found is none { @made.set(Made { pieces: @texts }) }
}

// `edited_from` is none if the piece was only opened.
pub fn save(piece: Piece, edited_from: Piece?) {
  start_list()
  if edited_from is some(original) {
    before = notation.write(original)
    after: Text? = if is_worth_listing(piece) { notation.write(piece) } else { none }
    @made.change(it => it.pieces = shelf.revised(it.pieces, before, after))
  }

  @last.set(notation.write(piece))
}

// Takes a piece off the list, and offers to put it back.
pub action remove(piece: Piece) {
  overlap if running

  text = notation.write(piece)
  older = @texts.reversed().find(text) else return
  start_list()
  @made.change(it => it.pieces = shelf.without(it.pieces, text))

  if await toasts.show_with_button("Removed “{words.title(piece)}”.", "Put it back") {
    @made.change(it => it.pieces = shelf.restored(it.pieces, text, older))
  }
}

fn is_worth_listing(piece: Piece) -> Bool {
  is_blank = piece.phrase.notes.is_empty() and piece.phrase.pins.is_empty()
  not is_blank and examples.all(example => example.piece != piece)
}
