import test_tabs { css, open_tab, role, wait }
import ../pressing { press_keys }
import ../reading { figures, hint, steps_of, tally }

with test_tabs

test "the keyboard can find out why a note is missing" {
  tab = open_tab("/")
  tab.click("No strays")
  tab.focus("C4 at step 1")
  press_keys(tab, ["tab", "tab", "tab", "tab", "right"])
  wait(1s)
  expect tab.texts(role(:tooltip))
    == ["Missing: E4 at step 2. It would take one more flick, and add 1 stray."]
}

// The piece has a missing note, and a stray that's below the grid.
test "Tab and the arrows bring up every tooltip that a pointer can" {
  set_time_limit(120s)
  tab = open_tab("/#1:0,2:-1/0,.,.,_,4,_,.,./major/100/every_note/any")
  expect tab.count(css(".miss-missing")) == 1 and tab.count(css(".miss-stray")) == 1

  // A flick's dot and its echo tell the same story, so each is noted with the Tab stop it's in.
  var seen = Set<(Int, Text)>()
  tab.focus("Spellbook")
  for stop in 0..40 {
    tab.press("tab")
    for arrows in 0..=tab.count(css("section:focus-within svg[data-tip]")) {
      if arrows > 0 { tab.press("right") }
      wait(200ms)
      for tip in tab.texts(role(:tooltip)) { seen.add((stop, tip)) }
    }

    if tab.is_focused(css("#search .bar:last-of-type")) { break }
  }

  expect seen.size == tab.count(css("[data-tip]:not(:disabled)"))
}

test "a mark that has the focus dims the other flicks, until the focus leaves" {
  tab = open_tab("/")
  tab.press_in("Each miss", "left")
  expect steps_of(tab, ".dimmed .flick") == [5, 7, 15]
  tab.press("tab")
  expect tab.count(css(".dimmed")) == 0
}

test "a miss doesn't ask for one more flick when the search has used all 16" {
  tab = open_tab("/#1:0,2:5/{"0,".repeat(17)}{".,".repeat(14)}./major/130/every_note/any")
  expect figures(tab)[1] == "16 flicks" and figures(tab)[3] == "1 missing, 16 strays"
  expect tab.attribute(css(".miss-missing"), "data-tip")
    == "Missing: C4 at step 17. The search stops at 16 flicks. Try “Fit to my phrase”."

  tab.click("15 flicks: 2 missing, 15 strays")
  expect tab.count(
    css(".miss-missing[data-tip$='. It would take one more flick, and add 1 stray.']")
  ) == 2
}

test "a stray that two echoes sound names both" {
  tab = open_tab("/#1:0,3:2/.p0,.,.p2,.,.,.,.,./major/130/every_note/any")
  expect tally(tab) == "2 flicks: 0 missing, 3 strays"
  expect hint(tab, "misses") == "Point at a miss to see why it happens. Press a stray to ban it."
  tab.hover(css(".miss-stray text", text: "E4"))
  wait(1s)
  expect tab.texts(role(:tooltip)) == [
    "Stray: Flick 1 (C4 at step 1) + Repeat 1 (3 steps late, 2 up) = E4 at step 4."
      + " Also Flick 2 (E4 at step 3) + Release (1 step late, same pitch) = E4 at step 4",
  ]
}

test "when no flick helps, the advice names bans only if there are any" {
  (steps, fewer) =
    each((".,0,.,.x2,.,.,.,.x-2", "bans or silent steps"), (".,0,.,_,.,.,.,_", "silent steps"))
  tab = open_tab("/#1:0,3:2/{steps}/major/130/every_note/any")
  expect tab.texts(css("#flicks .nothing"))
    == ["No flick helps. Try another aim or wand, or fewer {fewer}."]
  expect hint(tab, "misses") == "Point at a miss to see why it happens."
}
