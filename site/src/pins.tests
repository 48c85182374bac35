import test_tabs { BrowserTab, css, open_tab, wait }
import ./pressing { own_pieces, press_each, press_keys, press_with }
import ./reading { flicks, steps_of, strays, tally }
import ./tunes { below_grid, three }

with test_tabs

fn three_with_pins(cells: [Str]) -> BrowserTab {
  tab = open_tab(three)
  expect tally(tab) == "2 flicks: 0 missing, 0 strays"
  press_with(tab, "Pin a flick", cells)
  tab
}

fn reasons(tab: BrowserTab) -> List<Text> { tab.texts(css("#flicks li span")) }

// How many pins the grid shows awake, and how many resting.
fn signs(tab: BrowserTab) -> (Int, Int) {
  (tab.count(css(".cell .pin-sign")), tab.count(css(".cell .rest-sign")))
}

const unpinned: List<Text> = ["1·C4 at step 1", "2·E4 at step 3"]
const pinned: List<Text> = ["1·C4 at step 1", "2·G4 at step 5"]

test "a pin is in every bar, even if it covers nothing" {
  tab = three_with_pins(["G4 at step 5"])
  expect flicks(tab) == pinned and strays(tab) == ["B4 at step 8"] and signs(tab) == (1, 0)
  expect [1, 2].map(bar => tab.name_of(css("#search .bar:nth-of-type({bar})")))
    == ["1 flick: 2 missing, 1 stray", "2 flicks: 0 missing, 1 stray"]
  expect tab.count(css("#search .bar")) == 2

  tab.click("C5 at step 7")
  expect tally(tab) == "3 flicks: 0 missing, 3 strays"
  tab.tap("C5 at step 7")
  tab.click("G4 at step 5")
  expect flicks(tab) == unpinned and signs(tab) == (0, 0)
}

test "a pin rests for a silent step or a ban, and wakes when the cause goes" {
  tab = three_with_pins(["G4 at step 5"])
  tab.click("Keep step 8 silent")
  expect reasons(tab)
    == ["The pin on G4 at step 5 rests. It would sound in step 8, which is silent."]
  expect tally(tab) == "2 flicks: 0 missing, 0 strays" and signs(tab) == (0, 1)
  tab.click("Keep step 8 silent")
  expect reasons(tab).is_empty() and strays(tab) == ["B4 at step 8"] and signs(tab) == (1, 0)

  press_with(tab, "Ban a note", ["B4 at step 8"])
  expect reasons(tab)
    == ["The pin on G4 at step 5 rests. It would sound B4 at step 8, which is banned."]
  tab.click("Repeat 1 later")
  expect reasons(tab).is_empty() and tally(tab) == "3 flicks: 0 missing, 3 strays"
  expect strays(tab) == ["B4 at step 1", "E4 at step 5", "G4 at step 7"]
}

test "with No strays, a pin rests until its stray is drawn" {
  tab = three_with_pins(["G4 at step 5"])
  tab.click("No strays")
  expect reasons(tab)
    == ["The pin on G4 at step 5 rests. It would sound B4 at step 8, which is a stray."]
  expect flicks(tab) == unpinned
    and tab.attribute("G4 at step 5", "aria-description") == "Resting pin"
  press_with(tab, "Draw", ["B4 at step 8"])
  expect flicks(tab) == pinned and tally(tab) == "2 flicks: 0 missing, 0 strays"
}

test "pins that outnumber the limit are the whole plan, and a piece with only pins is listed" {
  tab = open_tab(three)
  tab.click("1 flick: 1 missing, 0 strays")
  press_with(tab, "Pin a flick", ["G4 at step 5"])
  expect tally(tab) == "1 flick: 2 missing, 1 stray"
    and not tab.has_text(css("#search"), "outnumber")
  tab.press_in("C5 at step 7", "enter")
  expect tally(tab) == "2 flicks: 2 missing, 3 strays"
  expect tab.has_text(css("#search"), "Your 2 awake pins outnumber the limit")
  tab.click("Lift the limit")
  expect tally(tab) == "3 flicks: 0 missing, 3 strays"

  press_with(tab, "Draw", ["C4 at step 2", "E4 at step 4", "G4 at step 6"])
  expect tally(tab) == "2 flicks: 0 missing, 4 strays" and own_pieces(tab) == ["2 pins at 130"]
  tab.click("Clear the phrase")
  expect signs(tab) == (0, 0) and own_pieces(tab) == ["2 pins at 130"]
  press_each(tab, ["Spellbook", "2 pins at 130"])
  expect signs(tab) == (2, 0)
}

test "a longer loop repeats bans and 16 pins, a 17th is refused, and a shorter loop says what it cut" {
  tab = three_with_pins([
    "C5 at step 1", "C5 at step 2", "C5 at step 3", "C5 at step 4", "C5 at step 5",
  ])
  press_with(tab, "Ban a note", ["F5 at step 2"])
  tab.type("Loop length", "32 steps")
  expect steps_of(tab, ".miss-banned", steps: 32) == [2, 10, 18, 26]
  expect steps_of(tab, ".flick:has(.pin-sign)", steps: 32)
    == [1, 2, 3, 4, 5, 9, 10, 11, 12, 13, 17, 18, 19, 20, 21, 25]

  tab.click("Pin a flick")
  if each(true, false) {
    tab.click("C5 at step 26")
  } else {
    tab.press_in("C5 at step 26", "enter")
  }

  expect signs(tab) == (16, 0) and tab.has_text(css(".toast"), "A piece can have 16 pins.")
  tab.click("Undo")
  expect tab.value("Loop length") == "8"
  tab.click("Redo")

  tab.type("Loop length", "8 steps")
  expect signs(tab) == (5, 0) and steps_of(tab, ".miss-banned", steps: 8) == [2]
  expect tab.is_visible("That cut off 9 notes, 11 pins and 3 bans, which Undo will bring back.")
}

test "a fitted wand keeps a pin awake, and is still better" {
  set_time_limit(120s)
  tab = open_tab("/#2:0,5:2,8:4,12:1/0,0,4,4,5,5,4,.,3,3,2,2,1,1,0,_/major/130/every_note/any")
  press_with(tab, "Pin a flick", ["C4 at step 13"])
  expect tally(tab) == "12 flicks: 0 missing, 30 strays"
  tab.click("Fit to my phrase")
  wait(1s)
  expect signs(tab) == (1, 0) and steps_of(tab, ".flick:has(.pin-sign)") == [13]
  expect tab.count(css(".miss-missing")) == 0 and tab.count(css(".miss-stray")) < 30
}

test "a pin may sit on a silent step and a banned cell, and outlasts a reload" {
  tab = open_tab(three)
  press_with(tab, "Ban a note", ["G4 at step 5", "Keep step 5 silent"])
  tab.press("f")
  tab.press_in("G4 at step 5", "enter")
  expect tab.count(css(".toast")) == 0
  tab.reload()
  expect flicks(tab) == pinned
    and tab.attribute("G4 at step 5", "aria-description") == "Banned, with a pin"
}

test "a resting pin beyond the grid is shown, and can be unpinned" {
  tab = open_tab("/#1:0,3:2/.,0,.,.,.,.,.p-2,_/major/130/every_note/any")
  expect reasons(tab)
    == ["The pin on A3 at step 7 rests. It would sound in step 8, which is silent."]
  tab.click("Unpin A3 at step 7")
  expect reasons(tab).is_empty()
  tab.click("Undo")
  expect reasons(tab).size == 1
}

test "a flick beyond the grid is pinned and unpinned at its star, by a click, a tap or a key" {
  tab = open_tab(below_grid)
  tab.resize(390, 1200)
  way = each("click", "tap", "key")
  for (label, story) in [
    ("Pin it", "Flick 1 (A3 at step 7), pinned"),
    ("Unpin it", "Flick 1 (A3 at step 7)"),
  ] {
    match way {
      "click" => tab.click(css(".flick > path"))
      "tap" => for target in [css(".flick > path"), label] { tab.tap(target) }
      else => {
        tab.focus("Each flick and its echoes")
        press_keys(tab, ["left", "enter"])
      }
    }

    expect tab.name_of(css(".flick")) == story
    expect tab.is_visible(css(".flick .pin-sign")) == (label == "Pin it")
  }
}

test "a star keeps the focus when its flick is renumbered, so Enter pins that same flick" {
  tab = three_with_pins(["C5 at step 2"])
  tab.focus("Flick 3 (E4 at step 3)")
  press_keys(tab, ["ctrl+z", "enter"])
  expect tab.is_focused("Flick 2 (E4 at step 3), pinned") and signs(tab) == (1, 0)
}
