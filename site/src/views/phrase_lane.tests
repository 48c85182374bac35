import test_tabs { BrowserTab, css, open_tab, wait }
import ../dragging { drag, hold, inside, move_to }
import ../pressing { link_of, own_pieces, press_keys }
import ../reading { figures, is_pressed, steps_of }
import ../tunes { three }

with test_tabs

fn note_count(tab: BrowserTab) -> Text { figures(tab)[0] }

test "drawing a note where the stray is makes the spell perfect, and a second click erases it" {
  tab = open_tab("/")
  tab.click(css(".cell.stray"))
  expect is_pressed(tab, "C4 at step 15")
  expect figures(tab) == ["16 notes", "4 flicks", "16 of 16 covered", "0 missing, 0 strays"]
  expect tab.has_text(css("#misses"), "A perfect spell")
  tab.click("C4 at step 15")
  expect figures(tab) == ["15 notes", "4 flicks", "15 of 15 covered", "0 missing, 1 stray"]
  expect not tab.has_text(css("#misses"), "A perfect spell")
}

test "no echo is drawn in a step that's been made silent, whichever it is" {
  set_time_limit(120s)
  tab = open_tab("/")
  for step in [1, 2, 3, 4, 5, 6, 7, 9, 10, 11, 12, 13, 14, 15] {
    tab.click("Keep step {step} silent")
    echoes = steps_of(tab, ".echo")
    expect echoes.size > 0 and not echoes.any(it => [step, 8, 16].has(it))
    tab.click("Undo")
  }
}

test "a silent step takes no note, and says how to allow one" {
  tab = open_tab("/")
  tab.click("C4 at step 8")
  expect note_count(tab) == "15 notes" and tab.is_disabled("Undo")
  expect tab.has_text(css(".toast"), "Step 8 is silent.")
  tab.click("Keep step 8 silent")
  tab.click("C4 at step 8")
  expect note_count(tab) == "16 notes"
}

test "a right click neither draws nor erases" {
  tab = open_tab(three)
  for cell in ["D4 at step 1", "C4 at step 2"] { tab.right_click(cell) }
  expect link_of(tab) == three and own_pieces(tab) == []
}

test "a quick drag draws a note on each step that isn't silent, and is undone as one" {
  tab = open_tab("/")
  drag(tab, :mouse, inside("C6 at step 6"), inside("D5 at step 10"))
  expect ["C6 at step 6", "A5 at step 7", "E5 at step 9"].all(cell => is_pressed(tab, cell))
  expect note_count(tab) == "18 notes"  // D5 at step 10 was there already.
  tab.click("Undo")
  expect note_count(tab) == "15 notes" and tab.is_disabled("Undo")
  tab.click("Redo")
  expect note_count(tab) == "18 notes" and tab.is_disabled("Redo")
}

fn silent_steps(tab: BrowserTab) -> Text {
  tab.texts(css(".ruler [aria-pressed='true']")).join(" ")
}

test "silent steps outlast drawing, erasing, another length and a reload" {
  tab = open_tab("/")
  tab.click("Keep step 3 silent")
  for (from, to) in [("C6 at step 2", "C6 at step 9"), ("C6 at step 9", "C6 at step 2")] {
    drag(tab, :mouse, inside(from), inside(to))
    expect silent_steps(tab) == "3 8 16"
  }

  tab.type("Loop length", "24 steps")
  expect silent_steps(tab) == "3 8 16 19 24"
  tab.type("Loop length", "12 steps")
  tab.reload()
  expect silent_steps(tab) == "3 8"
}

test "a drag that starts on a note erases, and may be let go outside the grid" {
  tab = open_tab("/")
  drag(tab, :mouse, inside("G4 at step 1"), inside("Keep step 1 silent"))
  tab.hover("D5 at step 3")
  expect note_count(tab) == "13 notes" and not is_pressed(tab, "Keep step 1 silent")
}

test "a touch that's interrupted leaves nothing behind, and a second finger is ignored" {
  tab = open_tab("/")
  hold(tab, :finger, inside("C6 at step 1"))
  hold(tab, :second_finger, inside("C4 at step 5"))
  move_to(tab, :finger, inside("C6 at step 3"))
  expect note_count(tab) == "18 notes"
  tab.cancel_touch()
  expect note_count(tab) == "15 notes" and tab.is_disabled("Undo")
  tab.tap("C6 at step 1")
  expect note_count(tab) == "16 notes"
}

test "the arrow keys reach every cell and the step numbers" {
  tab = open_tab("/")
  tab.press_in("C6 at step 1", "right")
  tab.press("enter")
  expect is_pressed(tab, "C6 at step 2")
  press_keys(tab, ["up", "up", "left", "left", "enter"])
  expect not is_pressed(tab, "Keep step 16 silent")
  expect tab.count(css("#phrase [tabindex='0']")) == 1
}

// As someone would to see the misses, in a window that's shorter than the page.
fn scroll_to_end(tab: BrowserTab) {
  tab.scroll_by(css("#flicks"), 0.0, 2000.0)
  wait(1s)
}

test "a click erases one note, though the lanes below shrink and the hand slips a pixel" {
  tab = open_tab("/#1:0,2:5/0123,.,.,.,.,.,.,./major/100/every_note/any")
  tab.resize(1400, 700)
  scroll_to_end(tab)
  grid = css(".grid")
  before = tab.bounding_box(grid)
  tab.point_at(grid, 20.0, before.height - 9.0)
  tab.pointer_down()
  tab.point_at(grid, 21.0, before.height - 9.0 + before.y - tab.bounding_box(grid).y)
  tab.pointer_up()
  expect note_count(tab) == "3 notes" and not is_pressed(tab, "C4 at step 1")
}

// One stroke shortens the lanes and the search's panel, and the other lengthens them.
test "the grid holds still for as long as a stroke goes on" {
  set_time_limit(120s)
  tab = open_tab("/#1:0,2:5/0,0,0,0,0,.,.,./major/100/every_note/any")
  for (width, height) in [(1400, 600), (800, 1000)] {
    tab.resize(width, height)
    for (from, to) in [("C4 at step 1", "C4 at step 5"), ("F5 at step 1", "F5 at step 8")] {
      scroll_to_end(tab)
      tab.hover(from)
      before = tab.bounding_box(css(".grid"))
      tab.pointer_down()
      expect tab.bounding_box(css(".grid")) == before
      move_to(tab, :mouse, inside(to))
      expect tab.bounding_box(css(".grid")) == before and note_count(tab) != "5 notes"
      tab.pointer_up()
      tab.press("ctrl+z")
    }
  }
}
