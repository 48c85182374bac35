import test_tabs { BrowserTab, css, open_tab }
import ./reading { figures, own_pieces, three }

with test_tabs

const three_listed = "3 notes at 130: C4 E4 G4"

fn open_three() -> BrowserTab {
  tab = open_tab(three)
  tab.resize(1280, 800)
  tab
}

test "a double click on one of the player's pieces just opens it" {
  tab = open_three()
  for label in ["Fewest misses", "Spellbook"] { tab.click(label) }
  tab.double_click(three_listed)
  expect figures(tab)[0] == "3 notes" and own_pieces(tab) == [three_listed]
}

test "a double click on one of the six just opens it" {
  tab = open_three()
  tab.click("Spellbook")
  tab.double_click("Marching brooms")
  expect figures(tab)[0] == "16 notes" and own_pieces(tab) == []
}
