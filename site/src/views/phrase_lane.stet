// The grid on which the phrase is drawn, under a row of step numbers that mark silences.
import icons { Icon }
import ../gestures
import ../brushes
import ../player
import ../rules/echoes { Flick }
import ../rules/phrase { Note, pitch_count }
import ../rules/stroke { Stroke }
import ../rules/words
import ../second_click
import ../solo
import ../spotlight
import ../studio
import ./brush_bar { BrushBar }
import ./lane { Lane, tint_of }

// To the arrow keys, the step numbers are one more row above the highest pitch.
const ruler_row = pitch_count

// The one cell that Tab stops at.
var cursor = Note { step: 0, pitch: 0 }
live tab_stop = Note { ..@cursor, step: min(@cursor.step, studio.phrase.steps - 1) }

// These seldom change, so drawing a note doesn't make every cell look itself up in them again.
live bans = studio.phrase.bans
live pins = studio.phrase.pins

// The latest stroke, which only drawing has. gestures.stet knows whether it's still going on.
var stroke: Stroke? = none

// A pointer's press is a gesture, with any brush, so it's only kept when the pointer lets go.
fn press_by_pointer(event: PointerEvent, cell: Note) {
  if not gestures.begin(:grid, event) { return }
  var phrase = studio.phrase
  @stroke = brushes.apply(cell, edit phrase)
  studio.preview_phrase(phrase)
}

fn press_by_key(cell: Note) {
  var phrase = studio.phrase
  _ = brushes.apply(cell, edit phrase)
  studio.set_phrase(phrase)
}

fn extend_stroke(event: PointerEvent) {
  if not gestures.is_dragging(:grid, event.id) { return }
  if edit @stroke is some(stroke) {
    var phrase = studio.phrase
    stroke.extend(edit phrase, cell_under(event))
    studio.preview_phrase(phrase)
  }
}

// A pointer that has left the grid is on a cell just outside it, where nothing can be drawn.
fn cell_under(event: PointerEvent) -> Note {
  steps = studio.phrase.steps
  row = (event.y / event.height * F64(pitch_count)).floor().to_int_clamped(-1, pitch_count)
  step = (event.x / event.width * F64(steps)).floor().to_int_clamped(-1, steps)
  Note { step, pitch: pitch_count - 1 - row }
}

fn move_cursor(event: KeyEvent) {
  (right, up) = match event.key {
    "ArrowLeft" => (-1, 0)
    "ArrowRight" => (1, 0)
    "ArrowUp" => (0, 1)
    "ArrowDown" => (0, -1)
    else => return
  }

  event.prevent_default()
  step = (@tab_stop.step + right).floor_mod(studio.phrase.steps)
  Window.focus("cell-{step}-{(@tab_stop.pitch + up).clamp(0, ruler_row)}")
}

pub view PhraseLane() {
  <Lane id="phrase" title="Your phrase" hint={brushes.brush.hint} phrase={studio.phrase}>
    view figure() { {studio.phrase.notes.size.with_noun("note", "notes")} }
    view controls() { <BrushBar/> }
    <div class="cells ruler" on.keydown={move_cursor(event)}>
      for step in 0..studio.phrase.steps { <StepNumber step={step}/> }
    </div>
    // The empty handler makes the grid follow a stroke past its edges.
    <div
      class="grid"
      on.pointerdown={}
      on.pointermove={extend_stroke(event)}
      on.keydown={move_cursor(event)}
    >
      for pitch in reverse 0..pitch_count {
        <div class="cells" class.root={pitch % studio.scale.semitones.size == 0}>
          <span aria-hidden="true">{studio.scale.name_of(pitch)}</span>
          for step in 0..studio.phrase.steps { <Cell cell={Note { step, pitch }}/> }
        </div>
      }
    </div>
  </Lane>
}

view StepNumber(step: Int) {
  <GridButton
    cell={Note { step, pitch: ruler_row }}
    aria-label="Keep step {step + 1} silent"
    aria-pressed={studio.phrase.silent_steps.has(step)}
    on.click={studio.toggle_silence(step)}
  >
    "{step + 1}"
  </GridButton>
}

table describe(is_banned: Bool, is_pinned: Bool, is_resting: Bool) -> Str? {
  false | false | _     => none
  false | true  | false => "Pin"
  false | true  | true  => "Resting pin"
  true  | false | _     => "Banned"
  true  | true  | false => "Banned, with a pin"
  true  | true  | true  => "Banned, with a resting pin"
}

view Cell(cell: Note) {
  live echoes = studio.plan.echoes_on(cell)

  // A note that several flicks sound has the tint of the first that's heard.
  live flick = @echoes.min_by(echo => solo.mutes(studio.plan.flicks[echo.flick]))?.flick
  live is_banned = @bans.has(cell)
  live is_pinned = @pins.has(Flick.at(cell))
  live is_resting = studio.resting.any(it => it.pin.cell() == cell)

  <GridButton
    cell={cell}
    class="cell tint-{tint_of(@flick else 0)}"
    class.missing={studio.plan.missing.has(cell)}
    class.stray={studio.plan.strays.has(cell)}
    class.banned={@is_banned}
    class.dimmed={@flick is not none and @echoes.all(echo => spotlight.is_dimmed(echo.flick))}
    class.ringing={player.step == cell.step and player.tones.any(tone => tone.pitch == cell.pitch)}
    aria-label={words.note(cell, studio.scale)}
    aria-description={describe(@is_banned, @is_pinned, @is_resting)}
    aria-pressed={studio.phrase.notes.has(cell)}
    on.pointerdown={second_click.run_or_hold(event, press => press_by_pointer(press, cell))}
    on.mousedown={second_click.run_held(press => press_by_pointer(press, cell))}
    on.click={
      // A pointer's click has already been handled as a gesture, so this is only for a key's.
      if event.click_count > 0 { return }
      press_by_key(cell)
    }
  >
    if @is_banned { <Icon class="ban-sign" name={icons.x}/> }
    if @is_resting {
      <Icon class="rest-sign" name={icons.pin_off}/>
    } else if @is_pinned {
      <Icon class="pin-sign" name={icons.pin}/>
    }
  </GridButton>
}

view GridButton(cell: Note, children: view(), ...button) {
  <button
    id="cell-{cell.step}-{cell.pitch}"
    tabindex={if cell == @tab_stop { 0 } else { -1 }}
    on.focus={@cursor = cell}
    ...
  >
    children()
  </button>
}
