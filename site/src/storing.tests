// Helpers for what the browser stores. They spell out its JSON, and share no code with
// keeping.stet, so that a change of format can't go unnoticed. A piece here is its link, without
// the "/#".
import test_tabs { BrowserTab }

fn quoted(piece: Str) -> Text { "\"{piece}\"" }

// An older page saved no ids.
pub fn shelf_json(pieces: [Text], ids: List<Int>?) -> Text {
  id_field = if ids is some(numbers) {
    ",\"ids\":[{numbers.map(id => "{id}").join(",")}]"
  } else {
    ""
  }

  "\{\"pieces\":[{pieces.map(piece => quoted(piece)).join(",")}]{id_field}}"
}

pub fn store_last_piece(tab: BrowserTab, piece: Str) { tab.store(:local, "piece", quoted(piece)) }

pub fn store_older_shelf(tab: BrowserTab, pieces: [Text]) {
  tab.store(:local, "made", shelf_json(pieces, none))
}

// The piece that the next visit opens on.
pub fn stored_last_piece(tab: BrowserTab) -> Text? {
  stored = try tab.stored(:local, "piece")
  piece = stored.replace("\"", "")
  expect stored == quoted(piece)
  piece
}

pub fn stored_shelf_json(tab: BrowserTab) -> Text? { tab.stored(:local, "made") }
