import test_tabs { css, open_tab, role, wait }
import ./reading { figures, steps_of }

with test_tabs

// The first lesson's wand has the delays 2, 5, 8 and 12, with the shifts 0, 2, 4 and 1.
test "the page opens on a phrase that four flicks cover" {
  tab = open_tab("/")
  expect figures(tab) == ["15 notes", "4 flicks", "15 of 15 covered", "0 missing, 1 stray"]
  expect tab.texts(css("#flicks .row-label")) == ["1·A4", "2·C5", "3·C4", "4·G4"]
  expect steps_of(tab, ".flick") == [5, 7, 13, 15]
}

test "a flick's echoes are drawn at its delays, wrapped around the loop, and at their pitches" {
  tab = open_tab("/")
  expect steps_of(tab, ".tint-2 .spark") == [2, 5, 9, 15]
  for (name, step) in [("C4", 15), ("E4", 2), ("A4", 5), ("D4", 9)] {
    y = tab.attribute(css("#echoes .row-label", text: name), "y") else panic("no row")
    expect steps_of(tab, ".echo.tint-2[y='{y}']") == [step]
  }

  expect tab.count(css(".echo")) == 16
  expect steps_of(tab, ".echo:has(.stray)") == [15]
}

test "a fuse that leaves the loop's end comes back at its start" {
  tab = open_tab("/")
  expect tab.count(css("#flicks .tint-2 line")) == 2
  expect tab.attribute(css("#flicks .tint-2 line:first-child"), "x1") == "78.125%"  // Step 13.
  expect tab.attribute(css("#flicks .tint-2 line:last-child"), "x2") == "53.125%"   // Step 9.
}

const stray_story =
  "Stray: Flick 3 (C4 at step 13) + Release (2 steps late, same pitch) = C4 at step 15"

test "pointing at a stray traces it, and dims the other flicks until the pointer leaves" {
  tab = open_tab("/")
  expect steps_of(tab, ".miss-stray") == [15]
  tab.hover(css(".miss-stray text"))
  wait(1s)
  expect tab.texts(role(:tooltip)) == [stray_story]
  expect steps_of(tab, ".dimmed .flick") == [5, 7, 15]
  tab.hover(css("h1"))
  expect tab.count(css(".dimmed")) == 0
}

test "a finger gets the same story by tapping" {
  tab = open_tab("/")
  tab.tap(css(".miss-stray text"))
  expect tab.has_text(css(".toast"), stray_story)
}

test "the page fits a phone, even with the longest loop" {
  tab = open_tab("/")
  tab.resize(390, 800)
  expect not tab.overflows_horizontally(css("html, .score"))
  tab.type("Loop length", "32 steps")
  expect not tab.overflows_horizontally(css("html"))
}

test "on a phone, the wand's buttons stay put as the lanes above them grow" {
  tab = open_tab("/")
  tab.resize(390, 800)
  tab.hover("Repeat 1 higher")
  before = tab.bounding_box("Repeat 1 higher")
  tab.tap("Repeat 1 higher")
  expect tab.count(css(".flick")) > 4
  expect (tab.bounding_box("Repeat 1 higher").y - before.y).abs() < 1.0
}

test "the page survives being used at random" {
  set_time_limit(120s)
  open_tab("/").run_random_steps(80)
}
