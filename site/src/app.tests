import test_tabs { BrowserTab, css, open_tab, role, wait }
import ./reading { figures, flicks, steps_of, strays, tally, wand_settings }
import ./tunes { three }

with test_tabs

// How far down the lane of echoes a pitch's row is.
fn row_of(tab: BrowserTab, name: Str) -> Text {
  tab.attribute(css("#echoes .row-label", text: name), "y") else panic("no row")
}

// The first lesson's wand has the delays 2, 5, 8 and 12, with the shifts 0, 2, 4 and 1.
test "the page opens on a phrase that four flicks cover" {
  tab = open_tab("/")
  expect figures(tab) == ["15 notes", "4 flicks", "15 of 15 covered", "0 missing, 1 stray"]
  expect tab.texts(css("#flicks .row-label")) == ["1·A4", "2·C5", "3·C4", "4·G4"]
  expect steps_of(tab, ".flick") == [5, 7, 13, 15]
}

test "the README's example runs as shown" {
  tab = open_tab(three)
  two_flicks: List<Text> = ["1·C4 at step 1", "2·E4 at step 3"]
  three_flicks = two_flicks + ["3·C5 at step 6"]
  expect wand_settings(tab) == "1 late, 3 late, 2 up"
  expect flicks(tab) == two_flicks and steps_of(tab, ".echo", steps: 8) == [2, 4, 4, 6]
  expect tally(tab) == "2 flicks: 0 missing, 0 strays"

  tab.click("C5 at step 7")
  expect flicks(tab) == three_flicks and strays(tab) == ["E5 at step 1"]
  expect tally(tab) == "3 flicks: 0 missing, 1 stray"

  tab.click("No strays")
  expect flicks(tab) == two_flicks and tally(tab) == "2 flicks: 1 missing, 0 strays"
  tab.hover(css(".miss-missing text"))
  wait(1s)
  expect tab.texts(role(:tooltip))
    == ["Missing: C5 at step 7. It would take one more flick, and add 1 stray."]

  tab.click("E5 at step 1")
  expect flicks(tab) == three_flicks and tally(tab) == "3 flicks: 0 missing, 0 strays"
}

test "a flick's echoes are drawn at its delays, wrapped around the loop, and at their pitches" {
  tab = open_tab("/")
  expect steps_of(tab, ".tint-2 .spark") == [2, 5, 9, 15]
  for (name, step) in [("C4", 15), ("E4", 2), ("A4", 5), ("D4", 9)] {
    expect steps_of(tab, ".echo.tint-2[y='{row_of(tab, name)}']") == [step]
  }

  expect tab.count(css(".echo")) == 16
  expect steps_of(tab, ".echo:has(.stray)") == [15]
}

test "a fuse that leaves the loop's end comes back at its start" {
  tab = open_tab("/")
  expect tab.count(css("#flicks .tint-2 line")) == 2
  expect tab.attribute(css("#flicks .tint-2 line:first-child"), "x1") == "78.125%"  // Step 13.
  expect tab.attribute(css("#flicks .tint-2 line:last-child"), "x2") == "53.125%"   // Step 9.
}

test "a flick's notes are joined in order, and have its tint in the phrase too" {
  tab = open_tab("/")
  for (from, to) in [("G4", "C5"), ("C5", "E5"), ("E5", "A4")] {
    ends = "[y1='{row_of(tab, from)}'][y2='{row_of(tab, to)}']"
    expect tab.count(css("#echoes .tint-3 line{ends}")) == 1
  }

  for note in ["G4 at step 1", "C5 at step 4", "E5 at step 7", "A4 at step 11"] {
    expect tab.count(css(".cell.tint-3[aria-label='{note}']")) == 1
  }
}

test "echoes on one note are stacked in a capsule, and misses on one step are stacked" {
  tab = open_tab("/#1:0,2:0/0,0,0,_,24,_,.,./major/100/every_note/any")
  expect figures(tab) == ["5 notes", "2 flicks", "3 of 5 covered", "2 missing, 0 strays"]
  expect row_of(tab, "C4") == "190" and steps_of(tab, ".capsule", steps: 8) == [2]
  for y in [181, 198] {
    expect steps_of(tab, ".echo[y='{y}']", steps: 8) == [2]
    expect tab.count(css("#echoes :is(line[y1='{y}'], line[y2='{y}'])")) > 0
  }

  expect tab.texts(css(".miss-missing[y='11']")) == ["G4"]
  expect tab.texts(css(".miss-missing[y='30']")) == ["E4"]
}

test "without echoes, only the releases stay lit" {
  tab = open_tab("/")
  tab.click("Without echoes")
  expect steps_of(tab, ".echo:not(:has(.dimmed))") == [1, 7, 9, 15]
}

const stray_story =
  "Stray: Flick 3 (C4 at step 13) + Release (2 steps late, same pitch) = C4 at step 15"

test "pointing at a stray traces it, and dims the other flicks until the pointer leaves" {
  tab = open_tab("/")
  expect steps_of(tab, ".miss-stray") == [15]
  tab.hover(css(".miss-stray text"))
  wait(1s)
  expect tab.texts(role(:tooltip)) == [stray_story]
  expect steps_of(tab, ".dimmed .flick") == [5, 7, 15]
  tab.hover(css("h1"))
  expect tab.count(css(".dimmed")) == 0
}

test "a finger gets the same story by tapping" {
  tab = open_tab("/")
  tab.tap(css(".miss-stray text"))
  expect tab.has_text(css(".toast"), stray_story)
}

test "the page fits a phone, even with the longest loop" {
  tab = open_tab("/")
  tab.resize(390, 800)
  expect not tab.overflows_horizontally(css("html, .score")) and not tab.is_visible(css(".more"))
  tab.type("Loop length", "32 steps")
  expect not tab.overflows_horizontally(css("html")) and tab.is_visible(css(".more"))
}

test "on a phone, the wand's buttons stay put as the lanes above them grow" {
  tab = open_tab("/")
  tab.resize(390, 800)
  tab.hover("Repeat 1 higher")
  before = tab.bounding_box("Repeat 1 higher")
  tab.tap("Repeat 1 higher")
  expect tab.count(css(".flick")) > 4
  expect (tab.bounding_box("Repeat 1 higher").y - before.y).abs() < 1.0
}

test "the page survives being used at random" {
  set_time_limit(120s)
  open_tab("/").run_random_steps(80)
}
