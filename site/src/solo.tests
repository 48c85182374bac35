import test_tabs { BrowserTab, css, open_blank_tab, open_tab }
import ./dragging { end_drag, first_lessons_repeat, hold, on_chart }
import ./listening { FakeSpeaker, Heard, chimes, listen_for, one_turn, play }
import ./pressing { click_each, own_pieces, press_each, press_keys, press_with }
import ./reading { flicks, is_pressed, steps_of, tally, wand_settings }
import ./rules/examples { examples }
import ./speaker { Speaker }
import ./storing { stored_last_piece }
import ./tunes { ode_to_joy, three }

with test_tabs, Speaker = FakeSpeaker {}

const first = "Solo Flick 1 (C4 at step 1)"
const second = "Solo Flick 2 (E4 at step 3)"

fn three_with_solo() -> BrowserTab {
  tab = open_tab(three)
  tab.press_in(second, "enter")
  tab
}

// What the bar says.
fn told(tab: BrowserTab) -> List<Text> { tab.texts(css(".solo-bar p > *")) }

test "a solo plays one flick in each way of listening, and changes nothing in the piece" {
  tab = open_tab(three)
  tab.click("Copy a link")
  link = tab.copied()
  tab.click(second)
  expect tab.is_visible("Play") and is_pressed(tab, second) and not is_pressed(tab, first)
  expect told(tab) == ["Solo: Flick 2 (E4 at step 3)"]

  beat = play(tab)
  for _ in 0..2 { expect beat.next_turn().names() == "E4@4 G4@6" }
  tab.click("Without echoes")
  expect beat.next_turn().names() == "E4@4"
  tab.click("As drawn")
  expect beat.next_turn().names() == "C4@2 E4@4 G4@6"

  tab.click("Copy a link")
  expect tab.copied() == link and tally(tab) == "2 flicks: 0 missing, 0 strays"
  expect own_pieces(tab).is_empty()
}

test "the loop keeps its beat as the solo begins, moves and ends" {
  tab = open_tab(three)
  beat = play(tab)
  for name in [second, first] {
    listen_for(350ms)
    tab.click(name)
  }

  expect beat.next_turn().names() == "C4@2 E4@4" and not is_pressed(tab, second)
  tab.click(each("End solo", first))
  expect beat.next_turn().names() == "C4@2 E4@4 E4@4 G4@6" and told(tab).is_empty()
}

test "a solo stays with its flick when that's renumbered, and a pin can be soloed" {
  tab = three_with_solo()
  press_with(tab, "Pin a flick", ["C5 at step 1"])
  expect told(tab) == ["Solo: Flick 3 (E4 at step 3)"] and one_turn(tab).names() == "E4@4 G4@6"
  tab.click("Solo Flick 2 (C5 at step 1)")
  expect one_turn(tab).names() == "C5@2 E5@4"
}

test "a solo follows the wand out of the plan, and back with Undo" {
  tab = three_with_solo()
  tab.click("Release later")
  expect flicks(tab) == ["1·E4 at step 2", "2·G4 at step 4", "3·C4 at step 8"]
  expect tally(tab) == "3 flicks: 0 missing, 3 strays"
  expect told(tab) == ["Solo: E4 at step 3 isn't in the plan"]
    and one_turn(tab).names() == "E4@5 G4@6"
  expect tab.count(css("#flicks [aria-pressed='true']")) == 0
  tab.click("Undo")
  expect is_pressed(tab, second) and one_turn(tab).names() == "E4@4 G4@6"
  tab.click("Redo")
  expect one_turn(tab).names() == "E4@5 G4@6"
}

test "a solo is still heard when a bar leaves its flick out" {
  tab = three_with_solo()
  tab.click("1 flick: 1 missing, 0 strays")
  expect tally(tab) == "1 flick: 1 missing, 0 strays"
  expect told(tab) == ["Solo: E4 at step 3 isn't in the plan"]
    and one_turn(tab).names() == "E4@4 G4@6"
}

test "a solo sounds no silent step and no banned note, and says what it leaves out" {
  tab = three_with_solo()
  if each(false, true) { press_with(tab, "Pin a flick", ["E4 at step 3"]) }
  tab.click("Keep step 6 silent")
  expect told(tab)
    == ["Solo: E4 at step 3 isn't in the plan", "Not played: G4 at step 6 (silent step)"]
  expect one_turn(tab).names() == "E4@4"
  press_with(tab, "Ban a note", ["E4 at step 4"])
  expect told(tab)[1] == "Not played: E4 at step 4 (banned), G4 at step 6 (silent step)"
  expect one_turn(tab).names() == ""
  tab.click("Keep step 6 silent")
  expect one_turn(tab).names() == "G4@6"
}

test "a finger solos a flick and ends it, and a star still pins" {
  tab = open_blank_tab()
  tab.add_touch_screen()
  tab.resize(390, 800)
  tab.visit(three)
  tab.type("Loop length", "16 steps")
  expect tab.bounding_box(second).height >= 24.0
  tab.tap(second)
  expect is_pressed(tab, second) and tab.count(css(".flick .pin-sign")) == 0
  for target in [css(".tint-0 .flick > path"), "Pin it"] { tab.tap(target) }
  expect is_pressed(tab, second) and tab.count(css(".tint-0 .flick .pin-sign")) == 1
  tab.tap("End solo")
  expect told(tab).is_empty()
}

test "Tab and the arrows reach each name, Enter or Space solos it, and S ends the solo" {
  tab = open_tab(three)
  tab.focus("C4 at step 1")
  press_keys(tab, ["tab", "down", each("enter", "space")])
  expect is_pressed(tab, second) and tab.is_visible("Play")
  tab.press("tab")
  expect tab.is_focused("Each flick and its echoes")
  press_keys(tab, ["shift+tab", "up", "enter"])
  expect is_pressed(tab, first)
  tab.press("s")
  expect told(tab).is_empty()
}

test "Space after a click on a name plays the solo, and doesn't end it" {
  tab = open_tab(three)
  tab.click(second)
  tab.press("space")
  expect is_pressed(tab, second) and tab.is_visible("Stop")
}

test "the bar stays in view at the wand, clear of any notice, and moves nothing" {
  tab = open_tab(three)
  tab.resize(each(1280, 390), 700)
  tab.hover(second)
  before = tab.bounding_box(second)
  tab.click(second)
  expect tab.bounding_box(second) == before
  tab.click("End solo")
  expect tab.bounding_box(second) == before
  click_each(tab, [second, "Copy a link", "Release later"])
  bar = tab.bounding_box(css(".solo-bar section"))
  expect 0.0 < bar.y and bar.y + bar.height < 700.0
  expect not bar.overlaps(tab.bounding_box(css(".toast")))
  expect not tab.overflows_horizontally(css("html"))
}

test "a shorter loop that cuts its step ends a solo, and Undo doesn't bring it back" {
  set_time_limit(120s)
  tab = open_tab(ode_to_joy)
  whole = one_turn(tab).names()
  tab.click("Solo Flick 9 (G4 at step 31)")
  expect one_turn(tab).names() == "F4@6 E4@7 E4@8 G4@15 G4@32"
  tab.type("Loop length", "16 steps")
  expect told(tab).is_empty()
  tab.click("Undo")
  expect told(tab).is_empty() and one_turn(tab).names() == whole
  expect whole.split(' ').list().size == 9 * 5
}

test "a solo outlasts an Undo that shortens the loop just if its step does" {
  (name, lasts) =
    each(("Solo Flick 1 (C4 at step 8)", true), ("Solo Flick 2 (G4 at step 9)", false))
  tab = open_tab("/#1:0,3:2/.,.,.,.,.,.,.,.p0/major/130/every_note/any")
  tab.type("Loop length", "12 steps")
  press_with(tab, "Pin a flick", ["G4 at step 9"])
  click_each(tab, [name, "Undo"])
  expect told(tab).size == 1
  tab.click("Undo")
  expect tab.value("Loop length") == "8" and told(tab).is_empty() != lasts
}

test "Clear ends a solo, and Undo brings back the piece without it" {
  tab = open_tab(three)
  tab.click(first)
  tab.click("Clear the phrase")
  expect told(tab).is_empty() and one_turn(tab).names() == ""
  tab.click("Undo")
  expect told(tab).is_empty() and one_turn(tab).names() == "C4@2 E4@4 E4@4 G4@6"
}

test "a solo outlasts every note, but not Clear on the empty grid" {
  tab = three_with_solo()
  press_with(tab, "Draw", ["C4 at step 2", "E4 at step 4", "G4 at step 6"])
  expect one_turn(tab).names() == "E4@4 G4@6"
  tab.click("Clear the phrase")
  expect told(tab).is_empty()
}

test "any other way to another piece ends a solo, and so does a reload" {
  tab = open_tab(three)
  tab.click("Clear the phrase")
  tab.click("Undo")
  tab.click(first)
  expect told(tab).size == 1
  match each("Spellbook", "link", "reload", "Undo", "Redo") {
    "Spellbook" => press_each(tab, ["Spellbook", examples[1].title[..]])
    "link" => tab.visit(three.replace("130", "100"))
    "reload" => tab.reload()
    "Undo" => tab.click("Undo")
    else => tab.click("Redo")
  }

  expect told(tab).is_empty()
}

test "a solo hushes what's queued, and sends its own part of that again" {
  tab = open_tab(three)
  beat = play(tab)

  // Step 4 has been queued, with an E4 from each flick, and isn't due yet.
  listen_for(650ms)
  expect Heard { beat, chimes: chimes() }.names() == "C4@2 E4@4 E4@4"
  tab.click(second)
  expect Speaker.hush.calls.size == 1 and Speaker.wake.calls.size == 2
  expect Heard { beat, chimes: chimes()[3..] }.names() == "E4@4"
}

test "a solo doesn't interrupt As drawn, unless a flick is still ringing" {
  tab = open_tab(three)
  _ = play(tab)
  listen_for(350ms)
  tab.click("As drawn")
  (pause, hushes) = each((100ms, 1), (3s, 0))
  listen_for(pause)
  tab.click(second)
  expect Speaker.hush.calls.size == hushes
}

const lights = [
  ("star", ".flick .ringing"),
  ("dot", ".spark .ringing"),
  ("echo", ".echo .ringing"),
  ("cell", ".cell.ringing"),
  ("wand", ".flicking"),
  ("release", ".release .ringing"),
  ("repeat", ".delay:not(.release) .ringing"),
]

// Plays one turn, and names each thing that's lit in the middle of each step.
fn lit_in_turn(tab: BrowserTab) -> List<Text> {
  beat = play(tab)
  var lit = List<Text>()
  for step in 0..8 {
    while Speaker.now() < beat.start + (F64(step) + 0.5) * beat.step_seconds { listen_for(50ms) }
    for (name, selector) in lights { lit.grow_by(tab.count(css(selector)), "{name}@{step + 1}") }
  }

  lit
}

test "only the solo's marks light up, and the wand follows it even out of the plan" {
  tab = three_with_solo()
  (press, lit) = each(
    ("With echoes", "star@3 wand@3 dot@4 echo@4 cell@4 release@4 dot@6 echo@6 cell@6 repeat@6"),
    ("Without echoes", "star@3 wand@3 dot@4 echo@4 cell@4 release@4"),
    ("As drawn", "cell@2 cell@4 cell@6"),
    ("Release later", "wand@3 cell@5 release@5 cell@6 repeat@6"),
  )
  tab.press_in(press, "enter")
  expect lit_in_turn(tab).join(" ") == lit
}

test "a solo dims the other flicks in the lanes, which can still be traced" {
  tab = three_with_solo()
  expect steps_of(tab, ".dimmed .flick", steps: 8) == [1]
  expect steps_of(tab, ".echo:has(.dimmed)", steps: 8) == [2, 4]
  expect tab.count(css(".cell.tint-1[aria-label='E4 at step 4']")) == 1
  expect tab.count(css(".cell.dimmed")) == 0
  tab.focus("Flick 1 (C4 at step 1)")
  expect steps_of(tab, ".dimmed .flick", steps: 8) == [3]
  tab.press_in("End solo", "enter")
  expect tab.count(css(".dimmed")) == 0
}

test "a solo isn't saved or undone, and can begin in the middle of a drag on the wand" {
  tab = open_tab("/")
  tab.click("Solo Flick 1 (A4 at step 5)")
  expect tab.is_disabled("Undo") and stored_last_piece(tab) is none

  before = wand_settings(tab)
  hold(tab, :finger, first_lessons_repeat())
  tab.press_in("Solo Flick 2 (C5 at step 7)", "enter")
  end_drag(tab, :finger, on_chart(7, -3))
  expect wand_settings(tab) != before and stored_last_piece(tab) is not none
  tab.click("Undo")
  expect wand_settings(tab) == before and tab.is_disabled("Undo")
  expect told(tab) == ["Solo: Flick 2 (C5 at step 7)"]
}
