import test_tabs { css, open_tab, wait }
import ./listening { FakeSpeaker, Heard, chimes, listen_for, one_turn }
import ./pressing { press_with }
import ./reading { steps_of }
import ./tunes { three }

with test_tabs, Speaker = FakeSpeaker {}

// One turn of the first lesson, at a quarter of a second for each step.
fn first_lesson(listening: Str) -> Heard {
  tab = open_tab("/")
  tab.type("Tempo", "120")
  tab.click(listening)
  one_turn(tab)
}

const first_steps =
  "1:392 1:523 2:330 3:587 4:523 5:440 7:440 7:659 9:294 9:523 10:587 11:440 12:659 13:784"

test "with echoes, the loop is the phrase and its one stray, and nothing rings into a silence" {
  heard = first_lesson("With echoes")
  expect heard.frequencies() == "{first_steps} 15:262 15:880"
  first = heard.chimes[0].start
  for chime in heard.chimes {
    silence = if chime.start - first < 1.75 { 1.75 } else { 3.75 }
    expect (chime.end - first - silence).abs() < 0.000001
  }
}

test "without echoes, it's just the four releases" {
  expect first_lesson("Without echoes").frequencies() == "1:392 7:440 9:523 15:262"
}

test "as drawn, it has no stray" {
  expect first_lesson("As drawn").frequencies() == "{first_steps} 15:880"
}

test "the notes light up as they sound, round the loop, until Stop" {
  tab = open_tab("/")
  tab.type("Tempo", "60")
  tab.click("Play")
  listen_for(8s + 3300ms)
  expect steps_of(tab, ".echo:has(.ringing)") == [7, 7]
  expect tab.count(css(".playhead:nth-child(7)")) == 4
  tab.click("Stop")
  played = chimes().size
  listen_for(3s)
  expect chimes().size == played and Speaker.hush.calls.size == 1
  expect tab.count(css(".playhead, .ringing")) == 0
}

test "a step that's silenced while the loop plays isn't sounded" {
  tab = open_tab("/")
  tab.type("Tempo", "60")
  tab.click("Play")
  start = chimes()[0].start
  tab.click("Keep step 5 silent")
  listen_for(7s)
  expect chimes().size > 8
  expect chimes().all(chime => (chime.start - start - 2.0).abs() > 0.1)
}

test "a pin is heard like any flick, unless it rests" {
  (way, is_banned, heard) = each(
    ("Without echoes", false, "2:262 6:392"),
    ("With echoes", false, "2:262 4:330 6:392 8:494"),
    ("With echoes", true, "2:262 4:330 4:330 6:392"),
  )
  tab = open_tab(three)
  press_with(tab, "Pin a flick", ["G4 at step 5"])
  if is_banned { press_with(tab, "Ban a note", ["B4 at step 8"]) }
  tab.click(way)
  expect one_turn(tab).frequencies() == heard
}

test "after a stall, the loop carries on and doesn't rush to catch up" {
  tab = open_tab("/")
  tab.click("Play")
  wait(3s)
  listen_for(50ms)
  expect chimes().map(chime => chime.hertz.to_fixed(0)).sorted() == ["330", "392", "523"]
}

test "Space plays once however long it's held, and then stops" {
  tab = open_tab("/")
  tab.key_down("space")
  tab.key_repeat("space")
  tab.key_up("space")
  expect tab.is_visible("Stop")
  tab.press("space")
  expect tab.is_visible("Play")
}

test "a browser with no sound says so" {
  tab = open_tab("/")
  Speaker.wake.answer_next(false)
  tab.click("Play")
  expect tab.has_text(css(".toast"), "can't make sound") and tab.is_visible("Play")
}
