import test_tabs { css, open_tab, wait }
import ./listening { FakeSpeaker, chimes, listen_for }
import ./pressing { press_with }
import ./reading { steps_of }
import ./tunes { three }

with test_tabs, Speaker = FakeSpeaker {}

// Plays one turn of the first lesson, at a quarter of a second for each step. It returns each
// chime's step and its rounded frequency.
fn one_turn(listening: Str) -> Text {
  tab = open_tab("/")
  tab.type("Tempo", "120")
  tab.click(listening)
  tab.click("Play")
  listen_for(3700ms)
  first = chimes()[0].start
  heard = chimes().map(chime => (((chime.start - first) * 4.0).round() + 1.0, chime.hertz))
  heard.sorted().map(((step, hertz)) => "{step.to_fixed(0)}:{hertz.to_fixed(0)}").join(" ")
}

const first_steps =
  "1:392 1:523 2:330 3:587 4:523 5:440 7:440 7:659 9:294 9:523 10:587 11:440 12:659 13:784"

test "with echoes, the loop is the phrase and its one stray, and nothing rings into a silence" {
  expect one_turn("With echoes") == "{first_steps} 15:262 15:880"
  first = chimes()[0].start
  for chime in chimes() {
    silence = if chime.start - first < 1.75 { 1.75 } else { 3.75 }
    expect (chime.end - first - silence).abs() < 0.000001
  }
}

test "without echoes, it's just the four releases" {
  expect one_turn("Without echoes") == "1:392 7:440 9:523 15:262"
}

test "as drawn, it has no stray" { expect one_turn("As drawn") == "{first_steps} 15:880" }

test "the notes light up as they sound, round the loop, until Stop" {
  tab = open_tab("/")
  tab.type("Tempo", "60")
  tab.click("Play")
  listen_for(8s + 3300ms)
  expect steps_of(tab, ".echo:has(.ringing)") == [7, 7]
  expect tab.count(css(".playhead:nth-child(7)")) == 4
  tab.click("Stop")
  played = chimes().size
  listen_for(3s)
  expect chimes().size == played and Speaker.hush.calls.size == 1
  expect tab.count(css(".playhead, .ringing")) == 0
}

test "a step that's silenced while the loop plays isn't sounded" {
  tab = open_tab("/")
  tab.type("Tempo", "60")
  tab.click("Play")
  start = chimes()[0].start
  tab.click("Keep step 5 silent")
  listen_for(7s)
  expect chimes().size > 8
  expect chimes().all(chime => (chime.start - start - 2.0).abs() > 0.1)
}

// The steps and frequencies of one turn of "Three", with a pin on G4 at step 5.
fn turn_with_pin(listening: Str, bans: [Str]) -> List<Text> {
  tab = open_tab(three)
  press_with(tab, "Pin a flick", ["G4 at step 5"])
  press_with(tab, "Ban a note", bans)
  tab.click(listening)
  tab.click("Play")
  listen_for(1600ms)
  first = chimes()[0].start
  chimes().map(
    chime => "{((chime.start - first) * 130.0 / 30.0 + 2.0).to_fixed(0)}:{chime.hertz.to_fixed(0)}"
  )
}

test "a pin is heard like any flick, unless it rests" {
  (way, is_banned, heard) = each(
    ("Without echoes", false, "2:262 6:392"),
    ("With echoes", false, "2:262 4:330 6:392 8:494"),
    ("With echoes", true, "2:262 4:330 4:330 6:392"),
  )
  bans: List<Str> = if is_banned { ["B4 at step 8"] } else { [] }
  expect turn_with_pin(way, bans).join(" ") == heard
}

test "after a stall, the loop carries on and doesn't rush to catch up" {
  tab = open_tab("/")
  tab.click("Play")
  wait(3s)
  listen_for(50ms)
  expect chimes().map(chime => chime.hertz.to_fixed(0)).sorted() == ["330", "392", "523"]
}

test "Space plays once however long it's held, and then stops" {
  tab = open_tab("/")
  tab.key_down("space")
  tab.key_repeat("space")
  tab.key_up("space")
  expect tab.is_visible("Stop")
  tab.press("space")
  expect tab.is_visible("Play")
}

test "a browser with no sound says so" {
  tab = open_tab("/")
  Speaker.wake.answer_next(false)
  tab.click("Play")
  expect tab.has_text(css(".toast"), "can't make sound") and tab.is_visible("Play")
}
