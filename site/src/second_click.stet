// A click in the Spellbook closes it, so the second click of a double one lands on whatever was
// under the menu. This keeps that click from doing anything. Stet drops its `click` for half a
// second, but that doesn't stop a drag's `pointerdown`, or a slower double click.
//
// A browser counts a mouse's clicks at `mousedown`, just after the `pointerdown` that begins a
// gesture. A gesture on the wand or Tempo has only made a draft by then, so it's canceled. But a
// press on the grid may bring up a notice, as on a silent step, and a notice can't be taken back.
// So the grid's press is held until the count is known.
import browser
import ./gestures

// It's about as long as a browser waits for a double tap.
const double_tap_time = 500ms

// If the latest click was in the Spellbook, the next press may be its second.
var was_in_spellbook = false

// The pointer that last pressed.
var pointer = 0
var is_mouse = true

// A press on the grid that's waiting for its `mousedown`.
var held_press: PointerEvent? = none

// Where a finger has just tapped in the Spellbook.
var tapped_at: (F64, F64)? = none

// These listeners come before any control's.
task listen {
  window.on_pointerdown(
    event => (@pointer, @is_mouse) = (event.pointer_id, event.pointer_type == "mouse"),
    capture: true,
  )
  window.on_mousedown(
    event => if is_second_click(event) { swallow(event) } else { @was_in_spellbook = false },
    capture: true,
  )
  window.on_click(
    event => if is_second_click(event) { swallow(event) } else { record_first_click(event) },
    capture: true,
  )
}

fn is_second_click(event: MouseEvent) -> Bool { @was_in_spellbook and event.detail >= 2 }

fn swallow(event: MouseEvent) {
  event.prevent_default()
  event.stop_propagation()
  gestures.cancel(@pointer)
}

fn record_first_click(event: MouseEvent) {
  @was_in_spellbook =
    event.detail > 0 and event.target_element?.closest("[role=menuitem]") is not none
  if @was_in_spellbook and not @is_mouse { cover(event.client_x, event.client_y) }
}

// For a cell's `pointerdown`. A press that may be a second click is held for `run_held`.
pub fn run_or_hold(press: PointerEvent, run: fn(PointerEvent)) {
  @held_press = if @was_in_spellbook and @is_mouse { press } else { none }
  if @held_press is none { run(press) }
}

// For a cell's `mousedown`, which a second click never reaches.
pub fn run_held(run: fn(PointerEvent)) {
  if @held_press.take() is some(press) { run(press) }
}

// A finger's tap isn't counted until it has lifted, which is too late. So its place is covered.
action cover(x: F64, y: F64) {
  restart if running

  @tapped_at = (x, y)
  await sleep(double_tap_time)
  @tapped_at = none
}

pub view Cover() {
  if @tapped_at is some((x, y)) {
    <div class="cover" style.left="{x}px" style.top="{y}px" on.mousedown.prevent={}></div>
  }
}
