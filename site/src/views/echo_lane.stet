// Every note that the wand sounds. A flick's notes are joined up, like a constellation.
import ../player
import ../rules/echoes { Echo }
import ../rules/phrase { Note, pitch_count }
import ../rules/plan { Plan }
import ../rules/scale { Scale }
import ../rules/wand { Delay }
import ../rules/words
import ../spotlight
import ./lane { Lane, Mark, Marks, RowLabel, Thread, across, tint_of }

// Each echo keeps to a square of this size, outline and all. No step's column is narrower.
pub const echo_size = 17

const release_radius = 7.5
const repeat_radius = 6.75
const margin = 3

// Echoes that land on the same note are stacked, so a pitch's row is as tall as its tallest stack.
type Row { key pitch: Int, top: Int, height: Int }

// The middle of a place in a stack. Each stack is centered in its row.
fn Row.down(self, place: Int, stack_size: Int) -> Int {
  @top + (@height + (2 * place + 1 - stack_size) * echo_size) / 2
}

// The lane grows to hold any stray that's above or below the phrase's own rows.
fn rows_of(plan: Plan) -> List<Row> {
  pitches = plan.echoes.map(echo => echo.note.pitch)
  var rows = List<Row>(), top = margin
  for pitch in reverse min(0, pitches.min() else 0)..=max(pitch_count - 1, pitches.max() else 0) {
    echoes = plan.echoes.filter(echo => echo.note.pitch == pitch)
    height = (echoes.map(echo => plan.echoes_on(echo.note).size).max() else 1) * echo_size
    rows.push(Row { pitch, top, height })
    top += height
  }

  rows
}

fn row_of(note: Note, rows: [Row]) -> Row { rows[rows[0].pitch - note.pitch] }

fn down(echo: Echo, plan: Plan, rows: [Row]) -> Int {
  stack = plan.echoes_on(echo.note)
  row_of(echo.note, rows).down(stack.find(echo) else panic("it's on its own note"), stack.size)
}

fn is_dimmed(echo: Echo, plan: Plan) -> Bool {
  spotlight.is_dimmed_in_lane(echo.flick, plan.flicks[echo.flick])
    or not player.listening.hears(echo.delay)
}

pub view EchoLane(plan: Plan, scale: Scale) {
  live rows = rows_of(plan)

  <Lane
    id="echoes"
    title="Echoes"
    hint="Each note bears its flick's number. A hollow one is a stray."
    phrase={plan.phrase}
  >
    view figure() { "{plan.covered()} of {plan.phrase.notes.size} covered" }
    <Marks label="Each echo">
      <svg width="100%" height={@rows.sum(row => row.height) + 2 * margin}>
        for row in @rows {
          <RowLabel y={row.down(0, 1)} text={scale.name_of(row.pitch)}/>
          if row.pitch % 2 == 0 {
            <rect class="band" y={row.top} width="100%" height={row.height}/>
          }
        }
        for index in 0..plan.flicks.size {
          <Constellation plan={plan} index={index} rows={@rows}/>
        }
        for note in Set.of(plan.echoes.map(echo => echo.note)) key (note.step, note.pitch) {
          <Capsule plan={plan} note={note} row={row_of(note, @rows)}/>
        }
        for index, echo in plan.echoes key index {
          <Orb plan={plan} scale={scale} echo={echo} y={down(echo, plan, @rows)}/>
        }
      </svg>
    </Marks>
  </Lane>
}

view Constellation(plan: Plan, index: Int, rows: [Row]) {
  fn echo_by(delay: Delay) -> Echo {
    plan.echoes.first_where(echo => echo.flick == index and plan.wand.delays[echo.delay] == delay)
      else panic("a flick has an echo for each delay")
  }

  <g
    class="tint-{tint_of(index)}"
    class.dimmed={spotlight.is_dimmed_in_lane(index, plan.flicks[index])}
  >
    for leg, (from, to) in plan.wand.legs() key leg {
      <Thread
        start={echo_by(from).note.step}
        length={to.steps - from.steps}
        steps={plan.phrase.steps}
        from_y={down(echo_by(from), plan, rows)}
        to_y={down(echo_by(to), plan, rows)}
      />
    }
  </g>
}

// Goes round a note that has several echoes, so that they aren't taken for a chord.
view Capsule(plan: Plan, note: Note, row: Row) {
  live stack = plan.echoes_on(note)

  if @stack.size > 1 {
    <svg class="capsule" x={across(note.step, plan.phrase.steps)} y={row.down(0, @stack.size)}>
      <rect
        class.dimmed={@stack.any(echo => is_dimmed(echo, plan))}
        x={-release_radius}
        y={-release_radius}
        width={2.0 * release_radius}
        height={2.0 * release_radius + F64((@stack.size - 1) * echo_size)}
        rx={release_radius}
      />
    </svg>
  }
}

view Orb(plan: Plan, scale: Scale, echo: Echo, y: Int) {
  <Mark
    class="echo tint-{tint_of(echo.flick)}"
    step={echo.note.step}
    steps={plan.phrase.steps}
    y={y}
    flick={echo.flick}
    story={words.echo(echo, plan, scale)}
  >
    <g
      class.stray={plan.strays.has(echo.note)}
      class.dimmed={is_dimmed(echo, plan)}
      class.ringing={player.is_ringing(echo, plan.flicks[echo.flick])}
    >
      <circle r={if echo.delay == 0 { release_radius } else { repeat_radius }}/>
      <text>"{echo.flick + 1}"</text>
    </g>
  </Mark>
}
