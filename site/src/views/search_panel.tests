import test_tabs { css, open_tab }
import ../reading { figures, is_pressed, steps_of }

with test_tabs

test "aiming for no strays drops the flick that has one, and its other three notes go missing" {
  tab = open_tab("/")
  tab.click("No strays")
  expect figures(tab) == ["15 notes", "3 flicks", "12 of 15 covered", "3 missing, 0 strays"]
  expect steps_of(tab, ".miss-missing") == [2, 5, 9]
  expect tab.texts(css(".miss-missing")) == ["E4", "A4", "D4"]
  expect tab.count(css(".cell.missing")) == 3 and tab.count(css(".miss-stray")) == 0
}

test "each bar shows its plan, to a scale of the 15 notes and one stray" {
  tab = open_tab("/")
  expect tab.texts(css("#search .bar")) == ["1", "2", "3", "4"]
  for (bar, part, height) in [
    (1, "covered", "25%"), (1, "missing", "68.75%"), (4, "strays", "6.25%"),
  ] {
    style = tab.attribute(css("#search .bar:nth-of-type({bar}) .{part}"), "style") else ""
    expect style.contains(" {height}")
  }
}

test "picking a bar limits the flicks, until the limit is lifted or the best bar is picked" {
  tab = open_tab("/")
  tab.click("2 flicks: 7 missing, 0 strays")
  expect figures(tab) == ["15 notes", "2 flicks", "8 of 15 covered", "7 missing, 0 strays"]
  tab.click(each("Lift the limit", "4 flicks: 0 missing, 1 stray"))
  expect is_pressed(tab, "4 flicks: 0 missing, 1 stray") and not tab.is_visible("Lift the limit")
}
