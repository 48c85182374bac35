import test_tabs { BrowserTab, css, open_tab }
import ./reading { figures, link_of, ode_to_joy, three }

with test_tabs

fn press_on_length(tab: BrowserTab, keys: [Str]) {
  tab.focus("Loop length")
  for key in keys { tab.press(key) }
}

fn newest_notice(tab: BrowserTab) -> Text? { tab.texts(css(".toast")).last() }

test "two presses of ↓ give the tune twice over, and are one step to undo" {
  tab = open_tab(three)
  press_on_length(tab, ["down", "down"])
  expect link_of(tab) == three.replace(".,0,.,2,.,4,.,.", ".,0,.,2,.,4,.,.,.,0,.,2,.,4,.,.")
  tab.press("ctrl+z")
  expect link_of(tab) == three
}

test "typing 16 keeps the steps that fit, and counts what's cut from before the 1" {
  tab = open_tab(ode_to_joy)
  press_on_length(tab, ["1", "6"])
  expect figures(tab)[0] == "15 notes"
  expect newest_notice(tab) == "That cut off 15 notes, which Undo will bring back."
  expect link_of(tab) == ode_to_joy.replace(",2,2,3,4,4,3,2,1,0,0,1,2,1,0,0,./", "/")
}

test "going up a length and down again changes nothing, unless the focus leaves in between" {
  tab = open_tab(ode_to_joy)
  press_on_length(tab, ["up", "down"])
  expect link_of(tab) == ode_to_joy
  press_on_length(tab, ["up", "tab", "shift+tab", "down"])
  expect link_of(tab) == ode_to_joy.replace("0,0,1,2,1,0,0,./", "2,2,3,4,4,3,2,1/")
}
