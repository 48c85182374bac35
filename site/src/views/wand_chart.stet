// The wand and its delays, which can be dragged. Time runs to the right, and pitch upward.
import page
import ../gestures
import ../player
import ../rules/wand { Delay, longest_delay, widest_shift }
import ../solo
import ../studio
import ./lane { sparkle }

const width = 304
const height = 156
const tip_x = 50
const tip_y = 71
const step_width = 15
const shift_height = 12

// The delay that was last grabbed, as it was when the pointer pressed on it.
type Grip { index: Int, delay: Delay, client_x: F64, client_y: F64 }

var grip: Grip? = none

// The delay that a press would grab, while the pointer is on a disc.
var aimed = 0

fn x_of(steps: Int) -> Int { tip_x + steps * step_width }
fn y_of(shift: Int) -> Int { tip_y - shift * shift_height }

// Discs may overlap, so the one that hears the pointer may not be the one whose center is nearest.
fn nearest_delay(event: PointerEvent) -> Int {
  chart = page.rect("#wand-chart") else panic("the chart has heard a pointer")
  scale = F64(width) / chart.width
  (x, y) = ((event.client_x - chart.x) * scale, (event.client_y - chart.y) * scale)
  distances = studio.wand.delays.map(it => (F64(x_of(it.steps)) - x).hypot(F64(y_of(it.shift)) - y))
  distances.find_where(distance => distances.all(other => distance <= other))
    else panic("a wand has delays")
}

fn grab(event: PointerEvent) {
  if not gestures.begin(:wand, event) { return }
  index = nearest_delay(event)
  @aimed = index
  @grip = Grip {
    index,
    delay: studio.wand.delays[index],
    client_x: event.client_x,
    client_y: event.client_y,
  }
}

// On a narrow screen, the chart may be pushed about as the lanes above it change. So a drag is
// measured in the window, from where it began.
fn drag(event: PointerEvent) {
  held = @grip else return
  if not gestures.is_dragging(:wand, event.id) { return }
  scale = F64(width) / event.width
  across = F64(held.delay.steps) + (event.client_x - held.client_x) * scale / F64(step_width)
  up = F64(held.delay.shift) + (held.client_y - event.client_y) * scale / F64(shift_height)
  steps = across.round().to_int_clamped(1, longest_delay)
  shift = up.round().to_int_clamped(-widest_shift, widest_shift)
  if studio.wand.dragged(held.index, steps, shift) is some(wand) { studio.preview_wand(wand) }
}

pub view WandChart() {
  <svg
    id="wand-chart"
    viewBox="0 0 {width} {height}"
    role="img"
    aria-label="The wand's delays, which are also listed below"
    on.pointermove={drag(event)}
  >
    <Axes/>
    <WandPicture/>
    <line class="wait" x1={tip_x} y1={tip_y} x2={x_of(studio.wand.delays[0].steps)} y2={tip_y}/>
    for leg, (from, to) in studio.wand.legs() key leg {
      <line
        class="leg"
        x1={x_of(from.steps)}
        y1={y_of(from.shift)}
        x2={x_of(to.steps)}
        y2={y_of(to.shift)}
      />
    }
    for index, delay in studio.wand.delays key index {
      <g
        class="delay"
        class.release={index == 0}
        class.aimed={index == @aimed}
        transform="translate({x_of(delay.steps)} {y_of(delay.shift)})"
        on.pointerdown={grab(event)}
        on.pointermove={if not gestures.is_active { @aimed = nearest_delay(event) }}
      >
        <circle r="9" class.ringing={player.tones.any(tone => tone.delay == index)}/>
        <text>
          if index == 0 { "R" } else { "{index}" }
        </text>
      </g>
    }
  </svg>
}

view Axes() {
  <g class="axes">
    for steps in 1..=longest_delay {
      // The dashes are as far apart as the shifts, so there's a dot wherever a delay can go.
      <line
        class.bar={steps % 4 == 0}
        x1={x_of(steps)}
        y1={y_of(widest_shift)}
        x2={x_of(steps)}
        y2={y_of(-widest_shift) + 1}
        stroke-dasharray="0 {shift_height}"
      />
      if steps % 4 == 0 { <text x={x_of(steps)} y={height - 11}>"{steps}"</text> }
    }
    <text x={tip_x + 6} y={height - 11}>"steps late"</text>
    <text x={tip_x - 12} y={y_of(widest_shift)}>"higher"</text>
    <text x={tip_x - 10} y={y_of(-widest_shift)}>"lower"</text>
  </g>
}

// A crooked wand with a bandage. It's drawn from its tip, which is where a flick happens.
view WandPicture() {
  live is_flicking = match solo.flick {
    some(flick) => player.is_flicking(flick)
    none => studio.plan.flicks.any(flick => player.is_flicking(flick))
  }

  <g transform="translate({tip_x} {tip_y})">
    <g class="wand" class.flicking={@is_flicking}>
      <path class="shaft" d="M -28 32 L -15 21 L -2 3"/>
      <path class="handle" d="M -41 44 L -29 33"/>
      <path class="bandage" d="M -20 21 l 4 5 M -17.5 18.5 l 5 4 M -15 15.5 l 5 4"/>
      <path class="tip" d={sparkle}/>
    </g>
  </g>
}
