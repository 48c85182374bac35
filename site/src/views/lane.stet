// What the lanes have in common. Their drawings measure across in percentages and down in pixels,
// so they stretch to any width while their marks and words keep their size.
import widgets/list_keys
import widgets/toasts
import ../keys
import ../overruling { Act }
import ../player
import ../rules/phrase { Phrase }
import ../spotlight

const tint_count = 8

pub const sparkle = "M 0 -9 Q 1.5 -1.5 9 0 Q 1.5 1.5 0 9 Q -1.5 1.5 -9 0 Q -1.5 -1.5 0 -9"

// The number of a flick's tint in style.css.
pub fn tint_of(flick: Int) -> Int { flick % tint_count }

// The middle of a step's column.
pub fn across(step: Int, steps: Int) -> Text {
  "{((F64(step) + 0.5) * 100.0 / F64(steps)).to_fixed(3)}%"
}

pub view Lane(
  title: Str,
  hint: Str,
  phrase: Phrase,
  figure: view(),
  controls: view(),
  footer: view(),
  children: view(),
  ...section,
) {
  <section aria-label={title} ...>
    <header>
      <h2>{title}</h2>
      <span class="figure">figure()</span>
      <span class="hint">{hint}</span>
    </header>
    controls()
    <div class="track">
      <div class="backdrop">
        for step in 0..phrase.steps {
          <div
            class.playhead={player.step == step}
            class.bar={step % 4 == 0}
            class.silent={phrase.silent_steps.has(step)}
          ></div>
        }
      </div>
      <div class="marks">children()</div>
    </div>
    footer()
  </section>
}

// Holds a lane's marks. It's one stop for Tab, and the arrows go from mark to mark.
pub view Marks(label: Str, enter_hint: Str = "", children: view()) {
  <div class="stop" role="group" aria-label={label} tabindex="0" on.keydown={move_to_mark(event)}>
    children()
    <small class="keys">"← and → go from mark to mark. {enter_hint}"</small>
  </div>
}

fn move_to_mark(event: KeyEvent) {
  move = list_keys.move_for(event.key, :row) else return
  event.prevent_default()
  selector = ".stop:focus-within [data-tip]"
  marks = Window.find(selector, "data-tip")
  current = marks.find_where(((_, has_focus)) => has_focus)
  if list_keys.item_after(move, current, marks.size, :wrap, _ => true) is some(next) {
    Window.focus_match(selector, next)
  }
}

// Draws its children with their origin in the middle of a step's column. When it's pointed at or
// has the focus, it tells its story and picks out its flick. If it has an act, it's also a button.
pub view Mark(
  step: Int,
  steps: Int,
  y: Int,
  flick: Int?,
  story: Str,
  act: Act? = none,
  children: view(),
  ...svg,
) {
  // Not every browser says that a click came from a finger.
  var is_touched = false

  fn press() {
    if act is some(it) { overruling.perform(it) }
  }

  // A finger can't hover, so it never gets the tooltip.
  fn tap() {
    if act is some(it) { overruling.offer(story, it) } else { toasts.show(story) }
  }

  <svg
    x={across(step, steps)}
    y={y}
    role={if act is none { "img" } else { "button" }}
    aria-label={story}
    aria-description={act.map(it => overruling.label(it))}
    data-tip={story}
    tabindex="-1"
    on.focus={spotlight.shine_on(flick)}
    on.blur={spotlight.shine_on(none)}
    on.pointerenter={spotlight.shine_on(flick)}
    on.pointerleave={spotlight.shine_on(none)}
    on.pointerup={@is_touched = event.touch}
    // A tap waits for its click, which could otherwise land on the notice that it brings up. The
    // second click of a double one could land on a mark of the next plan.
    on.click={if event.touch or @is_touched { tap() } else if event.click_count <= 1 { press() }}
    on.keydown={
      if act is not none and (event.key == "Enter" or (event.key == " " and keys.is_tabbing)) {
        event.prevent_default()
        if not event.repeat { press() }
      }
    }
    ...
  >
    children()
  </svg>
}

pub view RowLabel(y: Int, text: Str) {
  <text class="row-label" x="-7" y={y}>{text}</text>
}

// A line that runs for `length` steps. Where it leaves the loop's end, it comes back at its start.
pub view Thread(start: Int, length: Int, steps: Int, from_y: Int, to_y: Int) {
  <svg class="thread">
    for turn in 0..=(start + length) / steps {
      from = start - turn * steps
      <line x1={across(from, steps)} y1={from_y} x2={across(from + length, steps)} y2={to_y}/>
    }
  </svg>
}

pub view EmptyLane(children: view()) {
  <p class="nothing">children()</p>
}
