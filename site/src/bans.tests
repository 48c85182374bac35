import test_tabs { BrowserTab, css, open_blank_tab, open_tab, role, wait }
import ./dragging { begin_drag, drag, end_drag, hold, inside }
import ./pressing { link_of, press_keys, press_with }
import ./reading { bans, figures, is_pressed, shows_ban, strays, tally }
import ./tunes { below_grid, ode_to_joy, three }

with test_tabs

fn sounds(tab: BrowserTab, note: Str) -> Bool {
  tab.count(css(".echo[data-tip*='= {note},'], .echo[data-tip$='= {note}']")) > 0
}

test "banning a stray that clashes finds another plan as good, and one Undo brings it back" {
  tab = open_tab(ode_to_joy)
  expect tally(tab) == "9 flicks: 0 missing, 14 strays" and sounds(tab, "F4 at step 2")
  press_with(tab, "Ban a note", ["F4 at step 2"])
  expect tally(tab) == "9 flicks: 0 missing, 14 strays" and not sounds(tab, "F4 at step 2")
  expect shows_ban(tab, "F4 at step 2")
  tab.click("Undo")
  expect sounds(tab, "F4 at step 2") and not shows_ban(tab, "F4 at step 2")
}

test "a click, a tap or a key bans a drawn note, which erases it, and another lifts the ban" {
  tab = open_tab(three)
  way = each("click", "tap", "key")
  tab.press("b")
  for is_banned in [true, false] {
    match way {
      "click" => tab.click("E4 at step 4")
      "tap" => tab.tap("E4 at step 4")
      else => tab.press_in("E4 at step 4", "enter")
    }

    expect shows_ban(tab, "E4 at step 4") == is_banned and figures(tab)[0] == "2 notes"
    expect (tab.attribute("E4 at step 4", "aria-description") == "Banned") == is_banned
  }
}

test "a stroke that erases leaves a ban alone, and one that draws lifts it" {
  tab = open_tab(three)
  press_with(tab, "Ban a note", ["D4 at step 3"])
  tab.click("Draw")
  for is_erasing in [true, false] {
    drag(tab, :mouse, inside("C4 at step 2"), inside("E4 at step 4"))
    expect shows_ban(tab, "D4 at step 3") == is_erasing
    expect figures(tab)[0] == (if is_erasing { "1 note" } else { "4 notes" })
  }
}

test "a press that bans doesn't carry on the last stroke, and leaves nothing if it's interrupted" {
  tab = open_tab(three)
  tab.click("F5 at step 1")
  tab.click("Ban a note")
  begin_drag(tab, :finger, inside("C5 at step 1"), inside("C5 at step 4"))
  expect shows_ban(tab, "C5 at step 1") and figures(tab)[0] == "4 notes"
  tab.cancel_touch()
  expect tab.count(css(".cell .ban-sign")) == 0
}

test "a ban outlasts a silence, and Clear removes it and goes back to drawing" {
  tab = open_tab(three)
  press_with(tab, "Ban a note", ["C5 at step 1", "Keep step 1 silent", "D5 at step 1"])
  expect shows_ban(tab, "C5 at step 1") and shows_ban(tab, "D5 at step 1")
  expect tab.count(css(".toast")) == 0
  tab.click("Clear the phrase")
  expect tab.count(css(".cell .ban-sign")) == 0 and is_pressed(tab, "Draw")
}

const one_note = "/#1:0,3:2/.,0,.,.,.,.,.,./major/130/every_note/any"

test "strays on and beyond the grid can be banned, until the bans rule out every flick" {
  tab = open_tab(one_note)
  expect sounds(tab, "E4 at step 4")
  tab.click(css(".miss-stray text"))
  expect tab.attribute(css(".flick"), "data-tip") == "Flick 1 (A3 at step 7)"
  expect strays(tab) == ["A3 at step 8"]
  tab.click(css(".miss-stray text"))
  expect tally(tab) == "0 flicks: 1 missing, 0 strays"
  expect tab.attribute(css(".miss-missing"), "data-tip")
    == "Missing: C4 at step 2. Your bans rule out the flicks that could reach it."

  tab.reload()
  friend = open_tab(link_of(tab), browser: "friend")
  for shown in [tab, friend] {
    expect bans(shown) == ["E4 at step 4", "A3 at step 8"] and shows_ban(shown, "E4 at step 4")
  }

  tab.click("E4 at step 4")
  expect bans(tab) == ["A3 at step 8"] and tally(tab) == "1 flick: 0 missing, 0 strays"
}

test "the keyboard bans a stray beyond the grid, and lifts that ban" {
  tab = open_tab(below_grid)
  press = each("enter", "space")
  tab.focus("C4 at step 1")
  press_keys(tab, ["tab", "tab", "tab", "tab", "right", press])
  expect bans(tab) == ["E4 at step 4", "A3 at step 8"] and tab.is_visible("Play")
  press_keys(tab, ["left", press])
  expect bans(tab) == ["E4 at step 4"]
}

test "a tap on a stray or a ban only offers to change it" {
  tab = open_tab(below_grid)
  tab.resize(390, 1200)
  tab.tap(css(".miss-stray text"))
  expect bans(tab) == ["E4 at step 4"] and tab.has_text(css(".toast"), "= A3 at step 8")
  tab.tap("Ban it")
  expect bans(tab) == ["E4 at step 4", "A3 at step 8"]
  tab.tap(css(".miss-banned text", text: "A3"))
  tab.tap("Lift the ban")
  expect bans(tab) == ["E4 at step 4"]
}

test "a tap doesn't also press the notice that it brings up under the finger" {
  tab = open_blank_tab()
  tab.add_touch_screen()
  tab.visit("/#1:0,3:2/.,0,.,.,.,.,.,.x5/major/130/every_note/any")
  tab.resize(390, 1400)
  ban = tab.bounding_box(css(".miss-banned rect"))
  tab.resize(390, (ban.y + 50.0).round().to_int() else panic("it's a number"))
  tab.tap(css(".miss-banned text"))
  expect tab.is_visible("Lift the ban") and bans(tab) == ["A4 at step 8"]
  expect tab.bounding_box(css(".toast")).overlaps(tab.bounding_box(css(".miss-banned rect")))
}

test "an offer goes when the piece changes" {
  tab = open_tab(below_grid)
  tab.tap(css(".miss-banned text"))
  expect tab.is_visible("Lift the ban")
  tab.press_in("E4 at step 4", "enter")
  wait(1s)
  expect not tab.is_visible("Lift the ban")
}

test "a double click bans one stray, and not the next plan's too" {
  tab = open_tab("/#1:0,5:2/.,0,.,.,.,.,.,./major/130/every_note/any")
  tab.double_click(css(".miss-stray text"))
  expect bans(tab) == ["E4 at step 6"] and strays(tab) == ["A3 at step 6"]
}

test "a stray's tooltip doesn't keep the pointer from the ban below it" {
  tab = open_tab("/#1:0,3:2/.,0,.,.x2,.,.,.,.x5/major/130/every_note/any")
  tab.resize(1280, 1300)
  tab.hover(css(".miss-stray text"))
  wait(1s)
  expect tab.count(role(:tooltip)) == 1
  tab.click(css(".miss-banned text", text: "A4"))
  expect bans(tab) == ["E4 at step 4"]
}

test "during a stroke, another brush changes nothing, and nor does a press on a mark" {
  tab = open_tab(below_grid)
  hold(tab, :mouse, inside("F5 at step 1"))
  tab.press("b")
  tab.press_in("Banned: E4 at step 4", "enter")
  end_drag(tab, :mouse, inside("F5 at step 3"))
  expect figures(tab)[0] == "4 notes" and bans(tab) == ["E4 at step 4"]
  tab.click("Undo")
  expect figures(tab)[0] == "1 note" and bans(tab) == ["E4 at step 4"]
}
