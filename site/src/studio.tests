import test_tabs { BrowserTab, css, open_tab }
import ./dragging {
  Pointer, Spot, begin_drag, drag, end_drag, first_lessons_repeat, hold, inside, lift, on_chart,
  on_slider,
}
import ./reading { figures, wand_settings }

with test_tabs

fn piece_shown(tab: BrowserTab) -> (List<Text>, Text, Text) {
  (figures(tab), wand_settings(tab), tab.value("Tempo"))
}

test "however a gesture ends, it's kept whole or leaves nothing, and what shows is what's saved" {
  set_time_limit(120s)
  from = each(inside(css(".grid")), first_lessons_repeat(), on_slider(20.0))
  tab = open_tab("/")
  for is_finished in [false, true] {
    before = piece_shown(tab)
    begin_drag(tab, :finger, from, from.moved(20.0, 0.0))
    during = piece_shown(tab)
    if is_finished { lift(tab, :finger) } else { tab.cancel_touch() }
    expect during != before and piece_shown(tab) == (if is_finished { during } else { before })
    expect tab.is_enabled("Undo") == is_finished
  }

  last = piece_shown(tab)
  tab.reload()
  expect piece_shown(tab) == last
}

test "Redo in the middle of a stroke does nothing" {
  tab = open_tab("/")
  begin_drag(tab, :mouse, inside("C6 at step 1"), inside("C6 at step 3"))
  tab.press("ctrl+shift+z")
  end_drag(tab, :mouse, inside("C6 at step 5"))
  expect figures(tab)[0] == "20 notes"
  tab.click("Undo")
  expect figures(tab)[0] == "15 notes"
}

test "a second finger that taps a repeat doesn't cut a stroke short" {
  tab = open_tab("/")
  settings = wand_settings(tab)
  begin_drag(tab, :finger, inside("C6 at step 1"), inside("C6 at step 3"))
  hold(tab, :second_finger, first_lessons_repeat())
  lift(tab, :second_finger)
  end_drag(tab, :finger, inside("C6 at step 5"))
  expect figures(tab)[0] == "20 notes" and wand_settings(tab) == settings
  tab.click("Undo")
  expect figures(tab)[0] == "15 notes"
}

// A place to press, and how far to the right a drag from there has to go to change something.
type Handle { spot: Spot, stride: F64 }

fn Handle.after(self, strides: F64) -> Spot { @spot.moved(strides * @stride, 0.0) }

fn grid(y: F64) -> Handle {
  Handle { spot: Spot { target: css(".grid"), x: 8.0, y }, stride: 50.0 }
}

fn repeat(spot: Spot) -> Handle { Handle { spot, stride: 15.0 } }

// The slider runs from about 50 to 190 in its label.
fn tempo(x: F64) -> Handle {
  Handle { spot: Spot { target: css(".transport label"), x, y: 10.0 }, stride: 25.0 }
}

fn each_control() -> Handle { each(grid(8.0), repeat(first_lessons_repeat()), tempo(65.0)) }

type Intrusion = redo | tap(Handle) | slide(Handle) | enter(Text)

fn intrude(intrusion: Intrusion, tab: BrowserTab) {
  match intrusion {
    :redo => tab.press("ctrl+shift+z")
    :tap(at) => {
      hold(tab, :second_finger, at.spot)
      lift(tab, :second_finger)
    }
    :slide(at) => drag(tab, :second_finger, at.spot, at.after(1.0))
    :enter(label) => tab.press_in(label, "enter")
  }
}

test "whatever else is pressed during a drag, it's kept whole, and is one step to undo" {
  set_time_limit(120s)
  (handle, pointer) = (each_control(), each(Pointer.finger, Pointer.mouse))
  tab = open_tab("/")
  before = piece_shown(tab)
  begin_drag(tab, pointer, handle.spot, handle.after(1.0))
  halfway = piece_shown(tab)
  end_drag(tab, pointer, handle.after(2.0))
  whole = piece_shown(tab)
  expect before != halfway and halfway != whole

  var intrusions: List<Intrusion> = [:redo]
  for at in [grid(30.0), repeat(on_chart(12, 1)), tempo(150.0)] {
    intrusions += [:tap(at), :slide(at)]
  }

  for label in ["C4 at step 2", "Keep step 1 silent", "Release later"] {
    intrusions.push(:enter(label))
  }

  for intrusion in intrusions {
    tab.press("ctrl+z")
    expect piece_shown(tab) == before and tab.is_disabled("Undo")
    begin_drag(tab, pointer, handle.spot, handle.after(1.0))
    intrude(intrusion, tab)
    expect (intrusion, piece_shown(tab)) == (intrusion, halfway)
    end_drag(tab, pointer, handle.after(2.0))
    expect (intrusion, piece_shown(tab)) == (intrusion, whole)
  }

  tab.reload()
  expect piece_shown(tab) == whole
}

test "a drag leaves nothing behind if Undo or Clear comes in the middle of it" {
  set_time_limit(120s)
  (handle, pointer) = (each_control(), each(Pointer.finger, Pointer.mouse))
  tab = open_tab("/")
  tab.click("C4 at step 15")
  before = piece_shown(tab)
  begin_drag(tab, pointer, handle.spot, handle.after(1.0))
  tab.press("ctrl+z")
  end_drag(tab, pointer, handle.after(2.0))
  expect piece_shown(tab) == before

  begin_drag(tab, pointer, handle.spot, handle.after(1.0))
  tab.press_in("Clear the phrase", "enter")
  end_drag(tab, pointer, handle.after(2.0))
  (shown, settings, speed) = piece_shown(tab)
  expect shown[0] == "0 notes" and (settings, speed) == (before.1, before.2)
  tab.click("Undo")
  expect piece_shown(tab) == before
  tab.click("Undo")
  expect figures(tab)[0] == "15 notes" and tab.is_disabled("Undo")
}
