import test_tabs { BrowserTab, css, open_tab, wait }
import ./dragging { end_drag, hold, on_chart }
import ./reading { wand_settings }

with test_tabs

// Two rising runs of three notes, and a wand that's no use for them.
fn start_fitting() -> BrowserTab {
  tab = open_tab("/#2:0,3:-5/0,1,2,.,.,.,7,8,9,.,.,.,.,.,.,./major/100/every_note/any")
  tab.click("Fit to my phrase")
  tab
}

test "the wand is fitted to the phrase, and a second try finds nothing better" {
  tab = start_fitting()
  wait(1s)
  expect wand_settings(tab) == "2 late, 3 late, 1 up, 4 late, 2 up"
  expect tab.has_text(
    css(".toast"),
    "Now it's 2 flicks: 0 missing, 0 strays. It was 6 flicks: 0 missing, 6 strays.",
  )
  tab.click("Fit to my phrase")
  wait(1s)
  expect tab.has_text(css(".toast"), "No better wand")
}

test "an answer for a phrase that has since changed is thrown away" {
  tab = start_fitting()
  tab.click("Clear the phrase")
  wait(1s)
  expect wand_settings(tab) == "2 late, 3 late, 5 down" and tab.is_disabled("Fit to my phrase")
}

test "an answer that comes during a drag is thrown away, and the drag goes on" {
  tab = start_fitting()
  hold(tab, :mouse, on_chart(3, -5))
  wait(1s)
  end_drag(tab, :mouse, on_chart(4, -5))
  expect wand_settings(tab) == "2 late, 4 late, 5 down"
  expect tab.has_text(css(".toast"), "the wand was left alone")
}
