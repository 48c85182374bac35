// Helpers that drag, by mouse or by finger.
import test_tabs { BrowserTab, css }

// A point of an element, measured from its top left corner.
pub data Spot { target: Text, x: F64, y: F64 }

pub fn Spot.moved(self, right: F64, down: F64) -> Spot {
  Spot { target: @target, x: @x + right, y: @y + down }
}

// Even the narrowest cell of the grid has room for this point.
pub fn inside(target: Str) -> Spot { Spot { target, x: 8.0, y: 8.0 } }

// Where the wand's chart has the center of a delay. The wand's tip is at (50, 71), a step is 15
// wide and a shift is 12 high.
pub fn on_chart(steps: Int, shift: Int) -> Spot {
  Spot { target: css("#wand-chart"), x: F64(50 + 15 * steps), y: F64(71 - 12 * shift) }
}

// Repeat 1 of the first lesson, which is 5 late and 2 up.
pub fn first_lessons_repeat() -> Spot { on_chart(5, 2) }

// A point along the slider for Tempo.
pub fn on_slider(x: F64) -> Spot { Spot { target: "Tempo", x, y: 8.0 } }

pub type Pointer = mouse | finger | second_finger

fn finger_number(pointer: Pointer) -> Int {
  if pointer == :second_finger { 2 } else { 1 }
}

pub fn hold(tab: BrowserTab, pointer: Pointer, at: Spot) {
  if pointer == :mouse {
    tab.point_at(at.target, at.x, at.y)
    tab.pointer_down()
  } else {
    tab.finger_down(at.target, at.x, at.y, finger: finger_number(pointer))
  }
}

pub fn move_to(tab: BrowserTab, pointer: Pointer, to: Spot) {
  if pointer == :mouse {
    tab.point_at(to.target, to.x, to.y)
  } else {
    tab.finger_move(to.target, to.x, to.y, finger: finger_number(pointer))
  }
}

pub fn lift(tab: BrowserTab, pointer: Pointer) {
  if pointer == :mouse { tab.pointer_up() } else { tab.finger_up(finger: finger_number(pointer)) }
}

// This leaves the pointer down.
pub fn begin_drag(tab: BrowserTab, pointer: Pointer, from: Spot, to: Spot) {
  hold(tab, pointer, from)
  move_to(tab, pointer, to)
}

// Moves a pointer that's down, and lets go there.
pub fn end_drag(tab: BrowserTab, pointer: Pointer, to: Spot) {
  move_to(tab, pointer, to)
  lift(tab, pointer)
}

pub fn drag(tab: BrowserTab, pointer: Pointer, from: Spot, to: Spot) {
  hold(tab, pointer, from)
  end_drag(tab, pointer, to)
}
