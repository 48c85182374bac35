import random
import test_tabs { css, open_tab }
import ../dragging { Pointer, begin_drag, drag, end_drag, first_lessons_repeat, move_to, on_chart }
import ../reading { steps_of, wand_settings }
import ../tunes { three }

with test_tabs

test "a wand that's a step later all through is flicked a step sooner" {
  tab = open_tab("/")
  for name in ["Release", "Repeat 1", "Repeat 2", "Repeat 3"] { tab.click("{name} later") }
  expect wand_settings(tab) == "3 late, 6 late, 2 up, 9 late, 4 up, 13 late, 1 up"
  expect steps_of(tab, ".flick") == [4, 6, 12, 14]
}

test "the buttons stop at the wand's limits" {
  tab = open_tab("/")
  for label in ["Release sooner", "Repeat 2 higher", "Add a repeat"] {
    tab.click(label)
    expect tab.is_disabled(label)
  }

  for _ in 0..3 { tab.click("Remove repeat 1") }
  tab.click("Repeat 1 lower")
  expect wand_settings(tab) == "1 late, 14 late, 1 down"
  expect tab.is_disabled("Remove repeat 1")
}

test "a dragged repeat snaps to whole steps, and the release stops short of it" {
  tab = open_tab("/")
  begin_drag(tab, :mouse, first_lessons_repeat(), on_chart(10, 1).moved(0.0, 1.0))
  end_drag(tab, :mouse, on_chart(7, -3).moved(-3.0, 3.0))
  expect wand_settings(tab) == "2 late, 7 late, 3 down, 8 late, 4 up, 12 late, 1 up"

  drag(tab, :mouse, on_chart(2, 0), on_chart(15, 4).moved(5.0, -3.0))
  expect wand_settings(tab) == "6 late, 7 late, 3 down, 8 late, 4 up, 12 late, 1 up"

  for _ in 0..2 { tab.click("Undo") }
  expect tab.is_disabled("Undo")
}

test "a repeat that's dragged past a corner of the chart stops at the wand's limits" {
  tab = open_tab(three)
  drag(tab, :mouse, on_chart(3, 2), on_chart(18, 8))
  expect wand_settings(tab) == "1 late, 16 late, 5 up"

  drag(tab, :mouse, on_chart(16, 5), on_chart(-5, -9))
  expect wand_settings(tab) == "1 late, 2 late, 5 down"
  tab.click("Undo")
  expect wand_settings(tab) == "1 late, 16 late, 5 up"
}

test "a repeat goes back if its drag is interrupted" {
  tab = open_tab("/")
  before = wand_settings(tab)
  begin_drag(tab, :finger, first_lessons_repeat(), on_chart(7, -3))
  expect wand_settings(tab) != before
  tab.cancel_touch()
  expect wand_settings(tab) == before and tab.is_disabled("Undo")
}

test "the middle one of three stacked repeats is dragged by its center" {
  (width, pointer) = each((1280, Pointer.mouse), (390, Pointer.finger))
  tab = open_tab("/#1:0,8:0,8:1,8:-1/.,0,.,2,.,4,.,./major/130/every_note/any")
  tab.resize(width, 800)
  drag(tab, pointer, on_chart(8, 0), on_chart(12, 0))
  expect wand_settings(tab) == "1 late, 12 late, level, 8 late, 1 up, 8 late, 1 down"
}

test "pointing at stacked repeats picks out the one that a press would grab" {
  tab = open_tab("/#1:0,8:0,8:1,8:-1/.,0,.,2,.,4,.,./major/130/every_note/any")
  for (down, name) in [(0.0, "1"), (-7.0, "2"), (7.0, "3")] {
    move_to(tab, :mouse, on_chart(8, 0).moved(0.0, down))
    expect tab.texts(css(".delay.aimed")) == [name]
  }
}

// Each wand's discs crowd together, as (steps, shift), with the release first.
const crowded: List<List<(Int, Int)>> = [
  [(1, 0), (8, 0), (8, 1), (8, -1), (9, 0)],
  [(3, 0), (5, 1), (4, 1), (4, 0), (4, -1)],
]

fn link_to(delays: [(Int, Int)]) -> Text {
  wand = delays.map(((steps, shift)) => "{steps}:{shift}").join(",")
  "/#{wand}/.,0,.,.,.,.,.,./major/130/every_note/any"
}

// A step is 15 wide and a shift is 12 high, so each of these points is nearest to its own center.
test "among crowded discs, a press by mouse or finger grabs the one whose center is nearest" {
  set_time_limit(120s)
  (width, pointer) = each((1280, Pointer.mouse), (390, Pointer.finger), (800, Pointer.mouse))
  delays = crowded[each(0..crowded.size)]
  var rng = random.new(width)
  tab = open_tab(link_to(delays))
  tab.resize(width, 800)
  for index, (steps, shift) in delays {
    for _ in 0..3 {
      (right, down) = (rng.below(11) - 5, rng.below(9) - 4)
      (from, to) = (on_chart(steps, shift), on_chart(steps + 4, shift))
      drag(tab, pointer, from.moved(F64(right), F64(down)), to.moved(F64(right), F64(down)))

      // The release stops short of the first repeat.
      first_repeat = delays[1..].map(it => it.0).min() else panic("a wand has a repeat")
      var moved = copy delays
      moved[index].0 = if index == 0 { min(steps + 4, first_repeat - 1) } else { steps + 4 }
      shown = tab.texts(css("#wand output")).filter(text => text.ends_with("late"))
      expect (index, right, down, shown) == (index, right, down, moved.map(it => "{it.0} late"))
      if moved != delays { tab.press("ctrl+z") }
    }
  }
}
