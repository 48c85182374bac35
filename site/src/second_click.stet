// A click in the Spellbook closes it, so the second click of a double one lands on whatever was
// under the menu. This keeps that click from doing anything. Stet drops its `click` for half a
// second, but that doesn't stop a drag's `pointerdown`, or a slower double click.
import browser
import ./gestures

// It's about as long as a browser waits for a double tap.
const double_tap_time = 500ms

// Whether the latest click was in the Spellbook, so that the next press may be its second.
var is_possible = false

// The pointer that last pressed.
var pointer = 0
var is_mouse = true

pub live is_possible_by_mouse = @is_possible and @is_mouse

// Where a finger has just tapped in the Spellbook.
var tapped_at: (F64, F64)? = none

// These listeners come before any control's. A browser counts clicks at `mousedown`, which is after
// the `pointerdown` that begins a gesture.
task listen {
  window.on_pointerdown(
    event => (@pointer, @is_mouse) = (event.pointer_id, event.pointer_type == "mouse"),
    capture: true,
  )
  window.on_mousedown(event => if not ignore_second(event) { @is_possible = false }, capture: true)
  window.on_click(event => if not ignore_second(event) { notice_first(event) }, capture: true)
}

fn notice_first(event: MouseEvent) {
  @is_possible = event.detail > 0 and event.target_element?.closest("[role=menuitem]") is not none
  if @is_possible and not @is_mouse { cover(event.client_x, event.client_y) }
}

// Returns false if it isn't a second click.
fn ignore_second(event: MouseEvent) -> Bool {
  if not @is_possible or event.detail < 2 { return false }
  event.prevent_default()
  event.stop_propagation()
  gestures.cancel(@pointer)
  true
}

// A finger's tap isn't counted until it has lifted, which is too late. So its place is covered.
action cover(x: F64, y: F64) {
  restart if running

  @tapped_at = (x, y)
  await sleep(double_tap_time)
  @tapped_at = none
}

pub view Cover() {
  if @tapped_at is some((x, y)) {
    <div class="cover" style.left="{x}px" style.top="{y}px" on.mousedown.prevent={}></div>
  }
}
