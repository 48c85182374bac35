import test_tabs { BrowserTab, css, open_blank_tab, open_tab, role, wait }
import ./pressing { click_each, own_pieces }
import ./reading { figures, is_pressed }
import ./rules/examples { examples }
import ./rules/notation
import ./storing { store_older_shelf, stored_last_piece, stored_shelf_json }
import ./tunes { three, three_listed }

with test_tabs

fn open_three() -> BrowserTab {
  tab = open_tab(three)
  tab.resize(1280, 800)
  tab
}

test "a double click on one of the player's pieces just opens it" {
  tab = open_three()
  click_each(tab, ["Fewest misses", "Spellbook"])
  tab.double_click(three_listed)
  expect figures(tab)[0] == "3 notes" and own_pieces(tab) == [three_listed]
}

test "a double click on one of the six just opens it" {
  tab = open_three()
  tab.click("Spellbook")
  tab.double_click("Marching brooms")
  expect figures(tab)[0] == "16 notes" and own_pieces(tab) == []
}

// A press on the second one's silent steps would bring up a notice.
const own: List<Text> =
  ["0,.,.,.,.,.,.,.", "1,_,_,_,_,_,_,_"].map(steps => "1:0,3:2/{steps}/major/130/every_note/any")

fn open_with_own(width: Int) -> BrowserTab {
  tab = open_blank_tab()
  tab.resize(width, 800)
  store_older_shelf(tab, own)
  tab.visit(three)
  tab
}

// `across` goes from 0 at the target's left edge to 1 at its right.
fn press_twice(tab: BrowserTab, target: Str, across: F64, is_touch: Bool) {
  box = tab.bounding_box(target)
  (x, y) = (box.width * across, box.height / 2.0)
  if is_touch {
    for _ in 0..2 {
      tab.finger_down(css("html"), box.x + x, box.y + y)
      tab.finger_up()
    }
  } else {
    tab.point_at(target, x, y)
    tab.double_click(target)
  }

  wait(1s)
}

test "a double click or tap anywhere on a piece's row opens it, and does nothing else" {
  set_time_limit(120s)
  (width, is_touch) = each((1280, false), (390, false), (390, true))
  across = each(0.15, 0.5, 0.9)
  tab = open_with_own(width)
  listed = stored_shelf_json(tab)
  rows: List<(Text, Text)> = examples.map(it => (it.title, notation.write(it.piece)))
    + [("1 note at 130: C4", own[0]), ("1 note at 130: D4", own[1])]
  for (title, piece) in rows {
    tab.click("Spellbook")
    press_twice(tab, title, across, is_touch)
    expect stored_last_piece(tab) == piece and stored_shelf_json(tab) == listed
    expect tab.texts(css(".segmented [aria-pressed='true']"))[..2] == ["With echoes", "Draw"]
    expect tab.is_focused("Spellbook") and tab.is_visible("Play")
    expect tab.count(css(".toast, .solo-bar section")) + tab.count(role(:dialog)) == 0
  }
}

test "a double click or tap on a row's × only removes that piece" {
  (width, is_touch) = each((1280, false), (390, false), (390, true))
  tab = open_with_own(width)
  tab.click("Spellbook")
  press_twice(tab, "Remove 1 note at 130: C4", 0.5, is_touch)
  expect own_pieces(tab) == ["1 note at 130: D4"] and stored_last_piece(tab) is none
}

test "just after a pick, a click of its own draws, and two on the grid draw and then erase" {
  tab = open_three()
  click_each(tab, ["Fewest misses", "Spellbook", three_listed])
  if each(true, false) {
    tab.pointer_down()
    tab.pointer_up()
    expect is_pressed(tab, "G4 at step 8")
  } else {
    tab.double_click("C5 at step 1")
    expect not is_pressed(tab, "C5 at step 1")
    tab.click("Undo")
    expect is_pressed(tab, "C5 at step 1")
  }
}

test "a finger draws where it picked, once it's too late for a double tap" {
  tab = open_with_own(390)
  tab.tap("Spellbook")
  box = tab.bounding_box("1 note at 130: C4")
  tab.tap("1 note at 130: C4")
  wait(1s)
  tab.finger_down(css("html"), box.x + box.width / 2.0, box.y + box.height / 2.0)
  tab.finger_up()
  expect figures(tab)[0] == "2 notes"
}
