// The player's own piece is told from the others by its tempo. All are small, to search quickly.
import random
import test_tabs { BrowserTab, css, open_blank_tab, open_tab }
import ./pressing { click_each, own_pieces, press_each, press_keys }
import ./reading { figures }
import ./storing { shelf_json, store_last_piece, store_older_shelf, stored_shelf_json }
import ./tunes { mary, two_notes }

with test_tabs

const own_tempo = "77"

fn make_own_piece() -> BrowserTab {
  tab = open_tab(two_notes)
  tab.type("Tempo", own_tempo)
  tab.click("C4 at step 5")
  tab
}

fn shows_own_piece(tab: BrowserTab) -> Bool {
  tab.value("Tempo") == own_tempo and figures(tab)[0] == "3 notes"
}

// Whether the tab shows it, or its Spellbook has it.
fn find_own_piece(tab: BrowserTab) -> Bool {
  var row = 0
  while not shows_own_piece(tab) {
    row += 1
    tab.click("Spellbook")
    if row > tab.count(css(".own-piece")) { return false }
    tab.click(css(".own-piece:nth-of-type({row}) > :first-child"))
  }

  true
}

test "trying another aim on a friend's piece doesn't cost the player their own" {
  make_own_piece().close()
  open_tab(two_notes).click("No strays")
  expect find_own_piece(open_tab("/"))
}

test "listening to an example doesn't cost the player their own piece" {
  tab = make_own_piece()
  tab.click("Spellbook")
  tab.click("Fate at the door")
  expect find_own_piece(open_tab("/"))
}

test "a click in a forgotten tab doesn't cost the player the piece that they made in another" {
  forgotten = open_tab(two_notes)
  make_own_piece().close()
  forgotten.click("C4 at step 1")
  expect find_own_piece(open_tab("/"))
}

type Act = open_example | open_link | open_own | change_other | clear_other | undo | redo | reload

fn perform(act: Act, tab: BrowserTab) {
  match act {
    :open_example => click_each(tab, ["Spellbook", "Fate at the door"])
    :open_link => tab.visit(two_notes)
    :open_own => expect find_own_piece(tab)
    :change_other | :clear_other if shows_own_piece(tab) => {}
    :change_other => tab.click("C4 at step 2")
    :clear_other => tab.click("Clear the phrase")
    :undo => tab.press("ctrl+z")
    :redo => tab.press("ctrl+shift+z")
    :reload => tab.reload()
  }
}

test "whatever is done to other pieces, in any tab, the player's own can be found again" {
  set_time_limit(120s)
  seed = each(0..6)
  var rng = random.new(seed)
  first = open_blank_tab()
  if seed % 2 == 0 {
    first.visit(two_notes)
    make_own_piece().close()
  } else {
    // A browser may hold just the last piece, with no list of the player's own.
    store_last_piece(first, "1:0,2:0/0,0,.,.,0,.,.,./major/77/every_note/any")
    first.visit("/")
  }

  tabs = [first, open_tab("/")]
  for _ in 0..24 {
    perform(Act.all[rng.below(Act.all.size)], tabs[rng.below(2)])
  }

  expect find_own_piece(open_tab("/"))
}

test "the Spellbook lists each edited piece once, as it was left" {
  tab = make_own_piece()
  own = "3 notes at 77: C4 C4 C4"
  perform(:open_example, tab)
  expect own_pieces(tab) == [own]
  tab.click("C4 at step 2")
  expect own_pieces(tab) == ["9 notes at 170: C4 G4 G4 G4…", own]
  tab.click("Undo")
  expect own_pieces(tab) == [own]
  click_each(tab, ["Spellbook", own, "Clear the phrase"])
  expect own_pieces(tab) == [own]
  tab.click("Undo")
  expect own_pieces(tab) == [own]
}

test "two tabs that edit one piece each keep their version" {
  (first, second) = (make_own_piece(), open_tab("/"))
  first.click("D4 at step 3")
  second.click("E4 at step 3")
  expect own_pieces(first) == ["4 notes at 77: C4 C4 E4 C4", "4 notes at 77: C4 C4 D4 C4"]
}

const mary_listed = "26 notes at 120: E4 D4 C4 D4…"

fn edit_mary() -> BrowserTab {
  tab = open_tab(mary)
  tab.type("Tempo", "120")
  tab
}

test "a tune that's begun after Clear is listed beside the last one" {
  first = edit_mary()
  expect own_pieces(first) == [mary_listed]
  first.click("Clear the phrase")
  expect own_pieces(first) == [mary_listed]
  click_each(first, ["E4 at step 3", "G4 at step 5"])
  first.close()

  tab = open_tab("/")
  expect figures(tab)[0] == "2 notes" and own_pieces(tab) == ["2 notes at 120: E4 G4", mary_listed]
  click_each(tab, ["Spellbook", mary_listed])
  expect figures(tab)[0] == "26 notes"
}

test "undoing Clear returns to the earlier piece, and an edit then replaces its entry" {
  tab = edit_mary()
  click_each(tab, ["Clear the phrase", "Undo", "E4 at step 1"])
  expect own_pieces(tab) == ["25 notes at 120: D4 C4 D4 E4…"]
}

test "a new piece is listed from its first note until its last is erased" {
  tab = open_tab("/")
  tab.click("Clear the phrase")
  expect own_pieces(tab) == []
  tab.click("C4 at step 1")
  expect own_pieces(tab) == ["1 note at 130: C4"]
  tab.click("C4 at step 1")
  expect own_pieces(tab) == []
}

test "a removed piece stays on the grid and off the list until it's edited, or put back" {
  set_time_limit(120s)
  tab = edit_mary()
  click_each(tab, ["Clear the phrase", "E4 at step 3", "G4 at step 5", "Spellbook"])

  tab.click("Remove 2 notes at 120: E4 G4")
  expect figures(tab)[0] == "2 notes" and own_pieces(tab) == [mary_listed]
  tab.reload()
  expect figures(tab)[0] == "2 notes" and own_pieces(tab) == [mary_listed]
  tab.click("C4 at step 1")
  both: List<Text> = ["3 notes at 120: C4 E4 G4", mary_listed]
  expect own_pieces(tab) == both

  press_keys(tab, ["enter", "end", "enter"])
  expect tab.has_text(css(".toast"), "Removed “{mary_listed}”.")
  expect own_pieces(tab) == [both[0]]
  press_keys(tab, ["f8", "space"])
  expect own_pieces(tab) == both
  tab.reload()
  expect own_pieces(tab) == both
}

test "a finger removes just one of two pieces with the same title, and puts it back in its place" {
  tab = open_blank_tab()
  pieces = ["0,.", ".,0", "1,."].map(it => "1:0,2:0/{it},.,.,.,.,.,./major/77/every_note/any")
  store_older_shelf(tab, pieces)
  tab.visit("/")
  tab.tap("Spellbook")
  tab.tap(css(".own-piece:nth-of-type(2) > :last-child"))
  expect stored_shelf_json(tab) == shelf_json([pieces[0], pieces[2]], [0, 2])
  expect figures(tab)[0] == "15 notes" and tab.is_disabled("Undo")
  tab.tap("Put it back")
  expect stored_shelf_json(tab) == shelf_json(pieces, [0, 1, 2])
}

test "putting a piece back keeps what another tab has made meanwhile" {
  (first, second) = (make_own_piece(), open_tab("/"))
  click_each(first, ["Spellbook", "Remove 3 notes at 77: C4 C4 C4"])
  expect own_pieces(second) == []
  second.click("D4 at step 3")
  first.click("Put it back")
  expect own_pieces(second) == ["4 notes at 77: C4 C4 D4 C4", "3 notes at 77: C4 C4 C4"]
}

const c_d_e = ["C4 at step 1", "D4 at step 3", "E4 at step 5"]
const c_d_e_listed = "3 notes at 130: C4 D4 E4"
const c_to_a_listed = "5 notes at 130: C4 D4 E4 G4…"

fn draw_new_tune(tab: BrowserTab) {
  tab.press_in("Clear the phrase", "enter")
  press_each(tab, c_d_e)
}

test "a new tune leaves alone a saved one that it begins with" {
  set_time_limit(120s)
  tab = open_tab("/")
  for _ in 0..2 { draw_new_tune(tab) }
  expect own_pieces(tab) == [c_d_e_listed]
  press_each(tab, ["G4 at step 7", "A4 at step 9"])
  expect own_pieces(tab) == [c_to_a_listed, c_d_e_listed]
  for _ in 0..5 { tab.press("ctrl+z") }
  expect own_pieces(tab) == [c_d_e_listed]
  for _ in 0..5 { tab.press("ctrl+shift+z") }
  expect own_pieces(tab) == [c_to_a_listed, c_d_e_listed]

  press_each(tab, ["Spellbook", c_d_e_listed, "C5 at step 7"])
  expect own_pieces(tab) == ["4 notes at 130: C4 D4 E4 C5", c_to_a_listed]
  tab.reload()
  tab.press_in("C4 at step 1", "enter")
  expect own_pieces(tab) == ["3 notes at 130: D4 E4 C5", c_to_a_listed]
}

test "going through the scales leaves alone a saved piece that's passed on the way" {
  tab = open_tab("/")
  tab.type("Scale", "Major")
  press_each(tab, ["Spellbook", "First lesson"])
  for _ in 0..4 { tab.press_in("Scale", "down") }
  expect own_pieces(tab) == ["15 notes at 130: F4 A♭4 E♭4 B♭4…", "15 notes at 130: F4 A4 E4 B4…"]
}

const c_c = "2 notes at 100: C4 C4"

// The ways for a second piece to become just like `two_notes`.
type Likening = by_link | by_drawing | by_undo | by_redo

fn make_double(likening: Likening, tab: BrowserTab) {
  if likening == :by_link { return tab.visit(two_notes) }
  press_each(tab, ["Clear the phrase", "C4 at step 1", "C4 at step 2"])
  if likening == :by_undo { press_each(tab, ["D4 at step 8", "Undo"]) }
  if likening == :by_redo { press_each(tab, ["Undo", "Redo"]) }
}

fn list_two_notes() -> BrowserTab {
  tab = open_tab(two_notes.replace("0,0,", "0,.,"))
  tab.press_in("C4 at step 2", "enter")
  tab
}

test "however two pieces come to match, they're shown once, and an edit to one leaves the other" {
  set_time_limit(120s)
  tab = list_two_notes()
  likening = Likening.all[each(0..Likening.all.size)]
  make_double(likening, tab)
  expect own_pieces(tab) == [c_c]

  // A link has no entry to pick, so for that one these would pick the first piece.
  if likening != :by_link {
    match each("stay", "reload", "pick") {
      "reload" => tab.reload()
      "pick" => press_each(tab, ["Clear the phrase", "Spellbook", c_c])
      else => {}
    }
  }

  tab.press_in("E4 at step 3", "enter")
  expect own_pieces(tab) == ["3 notes at 100: C4 C4 E4", c_c]
}

test "picking the listed piece that a link matches makes the next edit replace it" {
  tab = list_two_notes()
  tab.visit(two_notes)
  press_each(tab, ["Spellbook", c_c, "E4 at step 3"])
  expect own_pieces(tab) == ["3 notes at 100: C4 C4 E4"]
}

test "a tab whose piece was edited elsewhere leaves alone a new one that's like it" {
  (first, forgotten) = (list_two_notes(), open_tab("/"))
  first.press_in("D4 at step 3", "enter")
  make_double(:by_drawing, first)
  forgotten.press_in("E4 at step 3", "enter")
  expect own_pieces(first) == ["3 notes at 100: C4 C4 E4", c_c, "3 notes at 100: C4 C4 D4"]
}

test "removing two pieces that match takes off their one row, and both are put back" {
  tab = list_two_notes()
  make_double(:by_drawing, tab)
  press_each(tab, ["Spellbook", "Remove {c_c}"])
  expect own_pieces(tab) == []
  press_each(tab, ["Put it back", "E4 at step 3"])
  expect own_pieces(tab) == ["3 notes at 100: C4 C4 E4", c_c]
}

test "the pieces that an older page saved, with no ids, are each their own" {
  tab = open_blank_tab()
  pieces = ["0,.", "0,0"].map(it => "1:0,2:0/{it},.,.,.,.,.,./major/100/every_note/any")
  store_older_shelf(tab, pieces)
  store_last_piece(tab, pieces[0])
  tab.visit("/")
  press_each(tab, ["C4 at step 2", "E4 at step 3"])
  expect own_pieces(tab) == ["3 notes at 100: C4 C4 E4", c_c]
  press_each(tab, ["Spellbook", c_c, "D4 at step 3"])
  expect own_pieces(tab) == ["3 notes at 100: C4 C4 D4", "3 notes at 100: C4 C4 E4"]
}
