import test_tabs { BrowserTab, css, open_tab }
import ./reading { figures, wand_settings }

with test_tabs

fn piece_shown(tab: BrowserTab) -> (List<Text>, Text, Text) {
  (figures(tab), wand_settings(tab), tab.value("Tempo"))
}

test "however a gesture ends, it's kept whole or leaves nothing, and what shows is what's saved" {
  set_time_limit(120s)
  (target, x, y) =
    each((css(".grid"), 8.0, 8.0), (css("#wand-chart"), 125.0, 47.0), ("Tempo", 20.0, 8.0))
  tab = open_tab("/")
  for is_finished in [false, true] {
    before = piece_shown(tab)
    tab.finger_down(target, x, y)
    tab.finger_move(target, x + 20.0, y)
    during = piece_shown(tab)
    if is_finished { tab.finger_up() } else { tab.cancel_touch() }
    expect during != before and piece_shown(tab) == (if is_finished { during } else { before })
    expect tab.is_enabled("Undo") == is_finished
  }

  last = piece_shown(tab)
  tab.reload()
  expect piece_shown(tab) == last
}

test "Redo in the middle of a stroke does nothing" {
  tab = open_tab("/")
  tab.hover("C6 at step 1")
  tab.pointer_down()
  tab.point_at("C6 at step 3", 8.0, 8.0)
  tab.press("ctrl+shift+z")
  tab.point_at("C6 at step 5", 8.0, 8.0)
  tab.pointer_up()
  expect figures(tab)[0] == "20 notes"
  tab.click("Undo")
  expect figures(tab)[0] == "15 notes"
}

test "a second finger that taps a repeat doesn't cut a stroke short" {
  tab = open_tab("/")
  settings = wand_settings(tab)
  tab.finger_down("C6 at step 1", 8.0, 8.0)
  tab.finger_move("C6 at step 3", 8.0, 8.0)
  tab.finger_down(css("#wand-chart"), 125.0, 47.0, finger: 2)
  tab.finger_up(finger: 2)
  tab.finger_move("C6 at step 5", 8.0, 8.0)
  tab.finger_up()
  expect figures(tab)[0] == "20 notes" and wand_settings(tab) == settings
  tab.click("Undo")
  expect figures(tab)[0] == "15 notes"
}

// A place to press, and how far to the right a drag from there has to go to change something.
type Handle { target: Text, x: F64, y: F64, stride: F64 }

fn grid(y: F64) -> Handle { Handle { target: css(".grid"), x: 8.0, y, stride: 50.0 } }
fn repeat(x: F64, y: F64) -> Handle { Handle { target: css("#wand-chart"), x, y, stride: 15.0 } }

// The slider runs from about 50 to 190 in its label.
fn tempo(x: F64) -> Handle {
  Handle { target: css(".transport label"), x, y: 10.0, stride: 25.0 }
}

type Drag { handle: Handle, is_touch: Bool }

fn any_drag(index: Int) -> Drag {
  Drag {
    handle: [grid(8.0), repeat(125.0, 47.0), tempo(65.0)][index / 2],
    is_touch: index % 2 == 0,
  }
}

fn Drag.begin(self, tab: BrowserTab) {
  if @is_touch {
    tab.finger_down(@handle.target, @handle.x, @handle.y)
  } else {
    tab.point_at(@handle.target, @handle.x, @handle.y)
    tab.pointer_down()
  }

  @move(tab, 1.0)
}

fn Drag.move(self, tab: BrowserTab, strides: F64) {
  x = @handle.x + strides * @handle.stride
  if @is_touch {
    tab.finger_move(@handle.target, x, @handle.y)
  } else {
    tab.point_at(@handle.target, x, @handle.y)
  }
}

fn Drag.finish(self, tab: BrowserTab) {
  @move(tab, 2.0)
  if @is_touch { tab.finger_up() } else { tab.pointer_up() }
}

type Intrusion = redo | tap(Handle) | slide(Handle) | enter(Text)

fn intrude(intrusion: Intrusion, tab: BrowserTab) {
  match intrusion {
    :redo => tab.press("ctrl+shift+z")
    :tap(at) | :slide(at) => {
      tab.finger_down(at.target, at.x, at.y, finger: 2)
      if intrusion is :slide(_) {
        tab.finger_move(at.target, at.x + at.stride, at.y, finger: 2)
      }

      tab.finger_up(finger: 2)
    }
    :enter(label) => tab.press_in(label, "enter")
  }
}

test "whatever else is pressed during a drag, it's kept whole, and is one step to undo" {
  set_time_limit(120s)
  drag = any_drag(each(0..6))
  tab = open_tab("/")
  before = piece_shown(tab)
  drag.begin(tab)
  halfway = piece_shown(tab)
  drag.finish(tab)
  whole = piece_shown(tab)
  expect before != halfway and halfway != whole

  var intrusions: List<Intrusion> = [:redo]
  for at in [grid(30.0), repeat(230.0, 59.0), tempo(150.0)] { intrusions += [:tap(at), :slide(at)] }
  for label in ["C4 at step 2", "Keep step 1 silent", "Release later"] {
    intrusions.push(:enter(label))
  }

  for intrusion in intrusions {
    tab.press("ctrl+z")
    expect piece_shown(tab) == before and tab.is_disabled("Undo")
    drag.begin(tab)
    intrude(intrusion, tab)
    expect (intrusion, piece_shown(tab)) == (intrusion, halfway)
    drag.finish(tab)
    expect (intrusion, piece_shown(tab)) == (intrusion, whole)
  }

  tab.reload()
  expect piece_shown(tab) == whole
}

test "a drag leaves nothing behind if Undo or Clear comes in the middle of it" {
  set_time_limit(120s)
  drag = any_drag(each(0..6))
  tab = open_tab("/")
  tab.click("C4 at step 15")
  before = piece_shown(tab)
  drag.begin(tab)
  tab.press("ctrl+z")
  drag.finish(tab)
  expect piece_shown(tab) == before

  drag.begin(tab)
  tab.press_in("Clear the phrase", "enter")
  drag.finish(tab)
  (shown, settings, speed) = piece_shown(tab)
  expect shown[0] == "0 notes" and (settings, speed) == (before.1, before.2)
  tab.click("Undo")
  expect piece_shown(tab) == before
  tab.click("Undo")
  expect figures(tab)[0] == "15 notes" and tab.is_disabled("Undo")
}
