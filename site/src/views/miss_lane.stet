// Where the echoes and the phrase disagree, with the missing notes above the strays. Any
// bans come last, since some may be beyond the grid.
import ../overruling { Act }
import ../rules/phrase { Note }
import ../rules/plan { Plan }
import ../rules/scale { Scale }
import ../rules/words
import ./lane { Lane, Mark, Marks, RowLabel }

const row_height = 19

table Miss | label: Str {
  missing  | "Missing"
  stray    | "Stray"
  banned   | "Banned"
}

// Misses on the same step are stacked, with the highest on top.
fn row_of(note: Note, notes: Set<Note>) -> Int {
  notes.count(other => other.step == note.step and other.pitch > note.pitch)
}

fn rows_for(notes: Set<Note>) -> Int { (notes.map(note => row_of(note, notes)).max() else 0) + 1 }

fn hint_for(plan: Plan) -> Str {
  if not plan.strays.is_empty() {
    "Point at a miss to see why it happens. Press a stray to ban it."
  } else if not plan.missing.is_empty() {
    "Point at a miss to see why it happens."
  } else if plan.flicks.is_empty() {
    "There's nothing to miss yet."
  } else {
    "✦ A perfect spell: the echoes are exactly your phrase."
  }
}

pub view MissLane(plan: Plan, scale: Scale) {
  <Lane id="misses" title="Misses" hint={hint_for(plan)} phrase={plan.phrase}>
    view figure() { {words.misses(plan)} }
    <Marks label="Each miss" enter_hint="Enter bans a stray, or lifts a ban.">
      <Misses kind={:missing} notes={plan.missing} plan={plan} scale={scale}/>
      <Misses kind={:stray} notes={plan.strays} plan={plan} scale={scale}/>
      if not plan.phrase.bans.is_empty() {
        <Misses kind={:banned} notes={plan.phrase.bans} plan={plan} scale={scale}/>
      }
    </Marks>
  </Lane>
}

view Misses(kind: Miss, notes: Set<Note>, plan: Plan, scale: Scale) {
  // As a percentage of the lane, a miss is a little narrower than its column.
  live width = 92.0 / F64(plan.phrase.steps)

  <svg width="100%" height={rows_for(notes) * row_height + 3}>
    <RowLabel y={11} text={kind.label}/>
    for note in notes.keys().sorted_by(it => (it.step, -it.pitch)) key (note.step, note.pitch) {
      <Mark
        class="miss-{kind.name}"
        step={note.step}
        steps={plan.phrase.steps}
        y={row_of(note, notes) * row_height + 11}
        flick={plan.echoes_on(note).first()?.flick}
        story={match kind {
          :missing => words.missing(note, plan, scale)
          :stray => words.stray(note, plan, scale)
          :banned => words.ban(note, scale)
        }}
        act={if kind == :missing { none } else { Act.toggle_ban(note) }}
      >
        <rect
          x="{-@width / 2.0}%"
          y="-8"
          width="{@width}%"
          height="16"
          rx={if kind == :stray { 8 } else { 3 }}
        />
        <text>{scale.name_of(note.pitch)}</text>
      </Mark>
    }
  </svg>
}
