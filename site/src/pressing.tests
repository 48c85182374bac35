// Helpers that press the page's controls. All but `click_each` use the keyboard, which the
// simulated browser can follow without Chromium.
import test_tabs { BrowserTab, css }

pub fn click_each(tab: BrowserTab, labels: [Str]) {
  for label in labels { tab.click(label) }
}

// Presses Enter on each control.
pub fn press_each(tab: BrowserTab, labels: [Str]) {
  for label in labels { tab.press_in(label, "enter") }
}

// Presses each key, wherever the focus is.
pub fn press_keys(tab: BrowserTab, keys: [Str]) {
  for key in keys { tab.press(key) }
}

// Picks a brush, and presses cells of the grid.
pub fn press_with(tab: BrowserTab, brush: Str, cells: [Str]) {
  press_each(tab, [brush])
  press_each(tab, cells)
}

// Opens the Spellbook for the titles of the player's own pieces, and closes it.
pub fn own_pieces(tab: BrowserTab) -> List<Text> {
  tab.press_in("Spellbook", "enter")
  titles = tab.texts(css(".own-piece > :first-child"))
  tab.press("escape")
  titles
}

// Copies a link to the piece that's on the grid, and returns its address.
pub fn link_of(tab: BrowserTab) -> Text {
  tab.press_in("Copy a link", "enter")
  link = tab.copied() else panic("nothing was copied")
  "/#{link.cut('#').1 else panic("the link has no piece")}"
}
