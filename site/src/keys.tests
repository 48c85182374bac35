import test_tabs { BrowserTab, css, open_tab, role }
import ./dragging { end_drag, hold, inside }
import ./pressing { click_each, own_pieces, press_each, press_keys }
import ./reading { figures, is_pressed, wand_settings }
import ./storing { stored_last_piece }
import ./tunes { ode_to_joy, three }

with test_tabs

test "Space leaves a clicked note alone, but presses a button that was tabbed to" {
  tab = open_tab("/")
  tab.click("C4 at step 15")
  tab.press("space")
  expect is_pressed(tab, "C4 at step 15")
  press_keys(tab, ["tab", "shift+tab", "space"])
  expect not is_pressed(tab, "C4 at step 15")
}

test "E turns the echoes off and on" {
  tab = open_tab("/")
  for choice in ["Without echoes", "With echoes"] {
    tab.press("e")
    expect is_pressed(tab, choice)
  }
}

test "undoing in the middle of a stroke takes back just that stroke, and ends it" {
  tab = open_tab("/")
  tab.click("C4 at step 15")
  hold(tab, :mouse, inside("C6 at step 1"))
  tab.press("ctrl+z")
  end_drag(tab, :mouse, inside("C6 at step 4"))
  expect figures(tab)[0] == "16 notes"
  tab.press("ctrl+z")
  expect figures(tab)[0] == "15 notes"
  tab.press("ctrl+shift+z")
  expect figures(tab)[0] == "16 notes"
}

test "the help lists the keys, and Escape closes it" {
  tab = open_tab("/")
  tab.click("How it works")
  expect commands.all(command => tab.has_text(role(:dialog), command.label))
  tab.press("escape")
  expect tab.count(role(:dialog)) == 0
}

test "the help opens at its top, even on a phone" {
  tab = open_tab("/")
  tab.resize(390, 700)
  tab.click("How it works")
  expect tab.bounding_box(css("dialog h2")).y > 0.0
}

test "Space picks the item that the arrows reached in the Spellbook" {
  tab = open_tab("/")
  tab.click("Spellbook")
  press_keys(tab, ["end", "up", "space"])
  expect figures(tab)[0] == "16 notes" and tab.value("Tempo") == "180" and tab.is_visible("Play")
}

test "no shortcut reaches the page behind an open menu or dialog" {
  tab = open_tab("/")
  click_each(tab, ["Release later", "Release later", "Undo", each("Spellbook", "How it works")])

  tab.press(commands[each(0..commands.size)].keys.replace("mod", "ctrl"))
  expect tab.is_visible("Play") and is_pressed(tab, "With echoes")
  expect tab.is_enabled("Undo") and not wand_settings(tab).starts_with("4 late")
}

test "on Scale, P plays and leaves the scale alone" {
  set_time_limit(120s)
  tab = open_tab(ode_to_joy)
  for _ in 0..3 { tab.press("tab") }
  expect tab.is_focused("Scale")
  tab.press("p")
  expect (tab.value("Scale"), tab.is_visible("Stop")) == ("major", true)
  expect own_pieces(tab) == []
}

test "on Loop length, S, E and B do what the help says" {
  tab = open_tab(three)
  tab.press_in("Solo Flick 2 (E4 at step 3)", "enter")
  expect tab.is_visible("End solo")
  for key in ["s", "e", "b"] { tab.press_in("Loop length", key) }
  expect not tab.is_visible("End solo") and tab.value("Loop length") == "8"
  expect is_pressed(tab, "Without echoes") and is_pressed(tab, "Ban a note")
}

const letters: List<Text> = commands.filter(it => it.keys.size == 1).map(it => "{it.keys}")

// What the letters act on, and then the piece.
fn settings(tab: BrowserTab) -> (Bool, Bool, List<Text>, Text?) {
  pressed = tab.texts(css(".segmented [aria-pressed='true']"))
  (tab.is_visible("Stop"), tab.is_visible("End solo"), pressed, stored_last_piece(tab))
}

test "each letter in the help does the same on every kind of control, and leaves the piece alone" {
  set_time_limit(120s)
  letter = letters[each(0..letters.size)]
  tab = open_tab(three)
  var outcomes = Set<(Bool, Bool, List<Text>, Text?)>()
  for control in ["Spellbook", "Loop length", "Scale", "Copy a link", "Tempo", "C4 at step 1"] {
    if tab.is_visible("Stop") { tab.press_in("Stop", "enter") }
    if not tab.is_visible("End solo") { tab.press_in("Solo Flick 2 (E4 at step 3)", "enter") }
    press_each(tab, ["With echoes", if letter == "d" { "Ban a note" } else { "Draw" }])

    before = settings(tab)
    tab.press_in(control, letter)
    after = settings(tab)
    expect (control, after != before, after.3) == (control, true, none)
    outcomes.add(after)
  }

  expect outcomes.size == 1
}

test "on a list, only other letters choose, and Space doesn't play" {
  tab = open_tab(three)
  tab.press_in("Scale", "shift+p")
  expect tab.value("Scale") == "major"
  tab.press("h")
  expect tab.value("Scale") == "hirajoshi"
  tab.press_in(each("Scale", "Loop length"), "space")
  expect tab.is_visible("Play")
}
