// What the search aims for, and a chart of what each further flick buys.
import ../rules/plan { Plan }
import ../rules/search { Aim, max_flicks }
import ../rules/words
import ../studio

pub view SearchPanel() {
  live tallest = studio.plans.map(plan => plan.phrase.notes.size + plan.strays.size).max() else 0

  // The first plan is the awake pins alone, and has no bar if there are none.
  live pin_count = studio.plans[0].flicks.size
  live bars = studio.plans.filter(plan => not plan.flicks.is_empty())

  <header>
    <h2>"The search"</h2>
    <small role="status">{words.tally(studio.plan)}</small>
  </header>
  <div class="segmented" role="group" aria-label="Aim">
    for aim in Aim.all {
      <button aria-pressed={aim == studio.aim} on.click={studio.set_aim(aim)}>{aim.label}</button>
    }
  </div>
  <small>{explain(studio.aim)}</small>
  if not @bars.is_empty() {
    <div class="bars" role="group" aria-label="The best plan for each number of flicks">
      <small>"Flicks"</small>
      for plan in @bars key plan.flicks.size { <Bar plan={plan} tallest={@tallest}/> }
    </div>
    <small class="legend">
      <span class="covered">"Covered"</span>
      <span class="missing">"Missing"</span>
      <span class="strays">"Stray"</span>
    </small>
  }
  if studio.piece.flick_limit is some(limit) {
    <small>
      "Held to {limit.with_noun("flick", "flicks")}. "
      if @pin_count > limit {
        "Your {@pin_count} awake pins outnumber the limit, so the plan is just the pins. "
      }
      <button class="link" on.click={studio.limit_flicks(none)}>"Lift the limit"</button>
    </small>
  } else if studio.plan.flicks.size == max_flicks {
    <small>
      "The search stops at {max_flicks} flicks."
      if @bars.size > 1 { " Pick a bar to use fewer." }
    </small>
  } else if @bars.size > 1 {
    <small>"Pick a bar to make do with fewer flicks."</small>
  }
}

table explain(aim: Aim) -> Str {
  :every_note    => "Covers all that it can, and then avoids strays."
  :fewest_misses => "Counts a stray and a missing note as equally bad."
  :no_strays     => "Sounds only your notes, even if some go missing."
}

view Bar(plan: Plan, tallest: Int) {
  live count = plan.flicks.size
  live is_best = studio.plans.last()?.flicks.size == @count
  live percent = 100.0 / F64(max(1, tallest))

  <button
    class="bar"
    aria-label={words.tally(plan)}
    data-tip={words.tally(plan)}
    aria-pressed={@count == studio.plan.flicks.size}
    on.click={studio.limit_flicks(if @is_best { none } else { @count })}
  >
    <span class="column">
      <span class="strays" style.height="{F64(plan.strays.size) * @percent}%"></span>
      <span class="missing" style.height="{F64(plan.missing.size) * @percent}%"></span>
      <span class="covered" style.height="{F64(plan.covered()) * @percent}%"></span>
    </span>
    "{@count}"
  </button>
}
