import test_tabs { BrowserTab, css, open_tab }
import ./reading { figures, wand_settings }

with test_tabs

fn piece_shown(tab: BrowserTab) -> (List<Text>, Text, Text) {
  (figures(tab), wand_settings(tab), tab.value("Tempo"))
}

test "however a gesture ends, it's kept whole or leaves nothing, and what shows is what's saved" {
  set_time_limit(120s)
  (target, x, y) =
    each((css(".grid"), 8.0, 8.0), (css("#wand-chart"), 125.0, 47.0), ("Tempo", 20.0, 8.0))
  tab = open_tab("/")
  for is_finished in [false, true] {
    before = piece_shown(tab)
    tab.finger_down(target, x, y)
    tab.finger_move(target, x + 20.0, y)
    during = piece_shown(tab)
    if is_finished { tab.finger_up() } else { tab.cancel_touch() }
    expect during != before and piece_shown(tab) == (if is_finished { during } else { before })
    expect tab.is_enabled("Undo") == is_finished
  }

  last = piece_shown(tab)
  tab.reload()
  expect piece_shown(tab) == last
}
