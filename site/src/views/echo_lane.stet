// Every note that the wand sounds. A flick's notes are joined up, like a constellation.
import ../player
import ../rules/echoes { Echo, Flick, landing }
import ../rules/phrase { pitch_count }
import ../rules/plan { Plan }
import ../rules/scale { Scale }
import ../rules/words
import ../spotlight
import ./lane { Lane, Mark, Marks, RowLabel, Thread, tint_of }

const row_height = 14
const margin = 11

fn down(pitch: Int, highest: Int) -> Int { (highest - pitch) * row_height + margin }

pub view EchoLane(plan: Plan, scale: Scale) {
  // The lane grows to hold any stray that's above or below the phrase's own rows.
  live pitches = plan.echoes.map(echo => echo.note.pitch)
  live highest = max(pitch_count - 1, @pitches.max() else 0)
  live lowest = min(0, @pitches.min() else 0)

  <Lane
    id="echoes"
    title="Echoes"
    hint="Each note bears its flick's number. A hollow one is a stray."
    phrase={plan.phrase}
  >
    view figure() { "{plan.covered()} of {plan.phrase.notes.size} covered" }
    <Marks label="Each echo">
      <svg width="100%" height={down(@lowest, @highest) + margin}>
        for pitch in @lowest..=@highest {
          <RowLabel y={down(pitch, @highest)} text={scale.name_of(pitch)}/>
        }
        for index, flick in plan.flicks key index {
          <Constellation plan={plan} index={index} flick={flick} highest={@highest}/>
        }
        for index, echo in plan.echoes key index {
          <Orb plan={plan} scale={scale} echo={echo} y={down(echo.note.pitch, @highest)}/>
        }
      </svg>
    </Marks>
  </Lane>
}

view Constellation(plan: Plan, index: Int, flick: Flick, highest: Int) {
  <g class="tint-{tint_of(index)}" class.dimmed={spotlight.is_dimmed(index)}>
    for leg, (from, to) in plan.wand.legs() key leg {
      <Thread
        start={landing(flick, from, plan.phrase.steps).step}
        length={to.steps - from.steps}
        steps={plan.phrase.steps}
        from_y={down(flick.pitch + from.shift, highest)}
        to_y={down(flick.pitch + to.shift, highest)}
      />
    }
  </g>
}

view Orb(plan: Plan, scale: Scale, echo: Echo, y: Int) {
  // Echoes that land on the same note stand side by side.
  live sharers = plan.echoes_on(echo.note)
  live x = (2 * (@sharers.find(echo) else 0) + 1 - @sharers.size) * 6

  <Mark
    class="echo tint-{tint_of(echo.flick)}"
    step={echo.note.step}
    steps={plan.phrase.steps}
    y={y}
    flick={echo.flick}
    story={words.echo(echo, plan, scale)}
  >
    <g
      class.stray={plan.strays.has(echo.note)}
      class.dimmed={spotlight.is_dimmed(echo.flick) or not player.listening.hears(echo.delay)}
      class.ringing={player.is_ringing(echo)}
    >
      <circle cx={@x} r={if echo.delay == 0 { 8.5 } else { 7.0 }}/>
      <text x={@x}>"{echo.flick + 1}"</text>
    </g>
  </Mark>
}
