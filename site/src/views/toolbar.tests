import test_tabs { BrowserTab, css, open_tab }
import ../pressing { click_each, link_of, own_pieces, press_with }
import ../reading { figures, hint, is_pressed, shows_ban, steps_of, wand_settings }
import ../tunes { three, three_listed }

with test_tabs

test "an example replaces the whole piece, and Undo brings the old one back" {
  tab = open_tab("/")
  tab.click("Spellbook")
  tab.click("Fate at the door")
  expect figures(tab) == ["8 notes", "2 flicks", "8 of 8 covered", "0 missing, 0 strays"]
  expect steps_of(tab, ".flick") == [6, 14] and is_pressed(tab, "E♭4 at step 5")
  expect wand_settings(tab) == "4 late, 5 late, level, 6 late, level, 7 late, 2 down"
  expect (tab.value("Scale"), tab.value("Tempo")) == ("minor", "170")
  tab.click("Undo")
  expect figures(tab)[0] == "15 notes" and tab.value("Tempo") == "130"
}

test "a conjured piece is a perfect spell" {
  tab = open_tab("/")
  tab.click("Spellbook")
  tab.click("Conjure a new one")
  expect figures(tab)[3] == "0 missing, 0 strays"
}

test "a cleared phrase invites a note, and one note costs a flick and three strays" {
  tab = open_tab("/")
  tab.click("Clear the phrase")
  expect figures(tab) == ["0 notes", "0 flicks", "0 of 0 covered", "0 missing, 0 strays"]
  expect tab.is_visible("Draw a note above, and its flick will appear here.")
  tab.click("C6 at step 1")
  expect figures(tab) == ["1 note", "1 flick", "1 of 1 covered", "0 missing, 3 strays"]

  // The strays are above the grid, so the lane of echoes grows to show them.
  expect tab.texts(css(".miss-stray")) == ["E6", "A6", "D6"]
  expect tab.texts(css("#echoes .row-label")).first() == "A6"
  tab.click("No strays")
  expect tab.has_text(css("#flicks"), "No flick helps.")
}

fn clear_steered_three() -> BrowserTab {
  tab = open_tab(three)
  expect tab.is_visible("Pick a bar to make do with fewer flicks.")
  click_each(tab, ["Keep step 8 silent", "No strays", "1 flick: 1 missing, 0 strays"])

  expect tab.has_text(css("#search"), "Held to 1 flick.")
  tab.click("Clear the phrase")
  tab
}

test "Clear keeps the wand, length, scale, tempo and aim, and drops the silent steps and the limit" {
  tab = clear_steered_three()
  expect link_of(tab) == "/#1:0,3:2/.,.,.,.,.,.,.,./major/130/no_strays/any"
  expect hint(tab, "misses") == "There's nothing to miss yet."
}

test "after Clear, a ban alone is remembered but not listed, and a resting pin is listed" {
  tab = clear_steered_three()
  press_with(tab, "Ban a note", ["C4 at step 1"])
  tab.reload()
  expect shows_ban(tab, "C4 at step 1") and own_pieces(tab) == [three_listed]
  press_with(tab, "Pin a flick", ["D4 at step 3"])
  expect tab.attribute("D4 at step 3", "aria-description") == "Resting pin"
  expect own_pieces(tab) == ["1 pin at 130", three_listed]
}

test "a longer loop repeats the phrase, and a shorter one says what it cut" {
  tab = open_tab("/")
  tab.type("Loop length", "32 steps")
  expect figures(tab) == ["30 notes", "8 flicks", "30 of 30 covered", "0 missing, 2 strays"]
  tab.focus("C4 at step 32")
  tab.type("Loop length", "8 steps")
  expect figures(tab)[0] == "8 notes" and tab.has_text(css(".toast"), "That cut off 22 notes")
  expect tab.attribute("C4 at step 8", "tabindex") == "0"
}

test "another scale renames the notes, and keeps the flicks" {
  tab = open_tab("/")
  tab.type("Scale", "Minor")
  expect tab.texts(css("#flicks .row-label")) == ["1·G4", "2·A♭4", "3·C4", "4·F4"]
}
