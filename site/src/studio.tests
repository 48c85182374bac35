import test_tabs { BrowserTab, css, open_tab }
import ./reading { figures, wand_settings }

with test_tabs

fn piece_shown(tab: BrowserTab) -> (List<Text>, Text, Text) {
  (figures(tab), wand_settings(tab), tab.value("Tempo"))
}

test "however a gesture ends, it's kept whole or leaves nothing, and what shows is what's saved" {
  set_time_limit(120s)
  (target, x, y) =
    each((css(".grid"), 8.0, 8.0), (css("#wand-chart"), 125.0, 47.0), ("Tempo", 20.0, 8.0))
  tab = open_tab("/")
  for is_finished in [false, true] {
    before = piece_shown(tab)
    tab.finger_down(target, x, y)
    tab.finger_move(target, x + 20.0, y)
    during = piece_shown(tab)
    if is_finished { tab.finger_up() } else { tab.cancel_touch() }
    expect during != before and piece_shown(tab) == (if is_finished { during } else { before })
    expect tab.is_enabled("Undo") == is_finished
  }

  last = piece_shown(tab)
  tab.reload()
  expect piece_shown(tab) == last
}

test "Redo in the middle of a stroke does nothing" {
  tab = open_tab("/")
  tab.hover("C6 at step 1")
  tab.pointer_down()
  tab.point_at("C6 at step 3", 8.0, 8.0)
  tab.press("ctrl+shift+z")
  tab.point_at("C6 at step 5", 8.0, 8.0)
  tab.pointer_up()
  expect figures(tab)[0] == "20 notes"
  tab.click("Undo")
  expect figures(tab)[0] == "15 notes"
}

test "a second finger that taps a repeat doesn't cut a stroke short" {
  tab = open_tab("/")
  settings = wand_settings(tab)
  tab.finger_down("C6 at step 1", 8.0, 8.0)
  tab.finger_move("C6 at step 3", 8.0, 8.0)
  tab.finger_down(css("#wand-chart"), 125.0, 47.0, finger: 2)
  tab.finger_up(finger: 2)
  tab.finger_move("C6 at step 5", 8.0, 8.0)
  tab.finger_up()
  expect figures(tab)[0] == "20 notes" and wand_settings(tab) == settings
  tab.click("Undo")
  expect figures(tab)[0] == "15 notes"
}
