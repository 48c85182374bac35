// A row for each flick, with a fuse that runs from the flick to the steps where it sounds.
import icons { Icon }
import widgets/list_keys
import ../overruling { Act }
import ../player
import ../rules/echoes { Flick }
import ../rules/pins { Resting }
import ../rules/plan { Plan }
import ../rules/scale { Scale }
import ../rules/words
import ../solo
import ../spotlight
import ./lane { EmptyLane, Lane, Mark, Marks, Thread, sparkle, tint_of }

// How far down its row a fuse runs. The rows' height is in flick_lane.css.
const y = 9

pub view FlickLane(plan: Plan, resting: [Resting], scale: Scale) {
  <Lane
    id="flicks"
    title="Flicks"
    hint="Flick at a star, hear the dots. Press a name to solo it, or a star to pin it."
    phrase={plan.phrase}
  >
    view figure() { {plan.flicks.size.with_noun("flick", "flicks")} }
    view footer() { <RestingPins resting={resting} scale={scale}/> }
    if plan.flicks.is_empty() {
      <EmptyLane>
        if plan.phrase.notes.is_empty() {
          "Draw a note above, and its flick will appear here."
        } else if plan.phrase.bans.is_empty() {
          "No flick helps. Try another aim or wand, or fewer silent steps."
        } else {
          "No flick helps. Try another aim or wand, or fewer bans or silent steps."
        }
      </EmptyLane>
    } else {
      <SoloButtons plan={plan} scale={scale}/>
      <Marks label="Each flick and its echoes" enter_hint="Enter on a star pins or unpins it.">
        <div class="fuses">
          // A new plan may renumber a flick, and its star has to keep the focus.
          for index, flick in plan.flicks key (flick.step, flick.pitch) {
            <Fuse plan={plan} scale={scale} index={index} flick={flick}/>
          }
        </div>
      </Marks>
    }
  </Lane>
}

// Each row's name is the button that solos its flick. They're one stop for Tab, and the arrows go
// from name to name.
view SoloButtons(plan: Plan, scale: Scale) {
  var last_focused: Flick? = none
  live tab_stop = plan.flicks.find_where(flick => @last_focused == flick) else 0

  fn move_to_name(event: KeyEvent) {
    move = list_keys.move_for(event.key, :column) else return
    event.prevent_default()
    if list_keys.item_after(move, @tab_stop, plan.flicks.size, :wrap, _ => true) is some(next) {
      Window.focus_match(".names button", next)
    }
  }

  <div
    class="names"
    role="toolbar"
    aria-orientation="vertical"
    aria-label="Solo a flick"
    on.keydown={move_to_name(event)}
  >
    for index, flick in plan.flicks key (flick.step, flick.pitch) {
      <button
        class="row-label tint-{tint_of(index)}"
        aria-label="Solo {words.flick(index, plan, scale)}"
        aria-pressed={solo.flick == flick}
        tabindex={if index == @tab_stop { 0 } else { -1 }}
        on.focus={@last_focused = flick}
        on.click={player.toggle_solo(flick)}
      >
        "{index + 1}·{scale.name_of(flick.pitch)}"
      </button>
    }
  </div>
}

view RestingPins(resting: [Resting], scale: Scale) {
  <ul tabindex="-1" aria-label="Resting pins" aria-live="polite">
    for it in resting {
      <li>
        <Icon class="rest-sign" name={icons.pin_off}/>
        <span>{words.resting(it, scale)}</span>
        <button
          class="link"
          aria-label="Unpin {words.note(it.pin.cell(), scale)}"
          on.click={overruling.perform(:toggle_pin(it.pin))}
        >
          "Unpin"
        </button>
      </li>
    }
  </ul>
}

view Fuse(plan: Plan, scale: Scale, index: Int, flick: Flick) {
  live steps = plan.phrase.steps
  live length = plan.wand.last_delay()
  live is_pinned = plan.phrase.pins.has(flick)

  <svg class="fuse tint-{tint_of(index)}" class.dimmed={spotlight.is_dimmed_in_lane(index, flick)}>
    <Thread start={flick.step} length={@length} steps={@steps} from_y={y} to_y={y}/>
    for echo in plan.echoes.filter(it => it.flick == index) key echo.delay {
      <Mark
        class="spark"
        step={echo.note.step}
        steps={@steps}
        y={y}
        flick={index}
        story={words.echo(echo, plan, scale)}
      >
        <circle
          class.ringing={player.is_ringing(echo, flick)}
          class.dimmed={not player.listening.hears(echo.delay)}
          r={if echo.delay == 0 { 4.5 } else { 2.75 }}
        />
      </Mark>
    }
    <Mark
      class="flick"
      step={flick.step}
      steps={@steps}
      y={y}
      flick={index}
      story={words.flick(index, plan, scale) + (if @is_pinned { ", pinned" } else { "" })}
      act={Act.toggle_pin(flick)}
    >
      // A star's points are too thin to press.
      <rect x="-8.5" y="-9" width="17" height="18"/>
      <path class.ringing={player.is_flicking(flick)} d={sparkle}/>
      if @is_pinned {
        <Icon class="pin-sign" name={icons.pin} x="0" y="-12" width="13" height="13"/>
      }
    </Mark>
  </svg>
}
