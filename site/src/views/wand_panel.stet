// The controls that set the wand's delays.
import icons { Icon }
import ../rules/wand { Delay, Wand }
import ../rules/words
import ../studio
import ../wandmaker
import ./wand_chart { WandChart }

pub view WandPanel() {
  <header>
    <h2>"The wand"</h2>
    <small>"Drag its release and its repeats."</small>
  </header>
  <WandChart/>
  <ul tabindex="-1">
    for index, delay in studio.wand.delays key index { <DelayRow index={index} delay={delay}/> }
  </ul>
  <footer>
    <WandButton class="small" result={studio.wand.with_another_repeat()}>
      <Icon name={icons.plus}/>"Add a repeat"
    </WandButton>
    <button
      class="small"
      data-tip="Look for delays that need fewer flicks, with fewer misses"
      aria-busy={wandmaker.fit_wand.running}
      disabled={studio.phrase.notes.size < 2}
      on.click={wandmaker.fit_wand()}
    >
      <Icon name={icons.wand_sparkles}/>"Fit to my phrase"
    </button>
  </footer>
}

view DelayRow(index: Int, delay: Delay) {
  live name = words.delay_name(index)

  <li>
    <span>{@name}</span>
    <span class="stepper">
      <WandButton aria-label="{@name} sooner" result={studio.wand.nudged(index, -1, 0)}>
        "−"
      </WandButton>
      <output>"{delay.steps} late"</output>
      <WandButton aria-label="{@name} later" result={studio.wand.nudged(index, 1, 0)}>
        "+"
      </WandButton>
    </span>
    if index > 0 {
      <span class="stepper">
        <WandButton aria-label="{@name} lower" result={studio.wand.nudged(index, 0, -1)}>
          "−"
        </WandButton>
        <output>
          if delay.shift == 0 { "level" } else { {words.shift(delay.shift)} }
        </output>
        <WandButton aria-label="{@name} higher" result={studio.wand.nudged(index, 0, 1)}>
          "+"
        </WandButton>
      </span>
      <WandButton aria-label="Remove repeat {index}" result={studio.wand.without_repeat(index)}>
        <Icon name={icons.x}/>
      </WandButton>
    }
  </li>
}

// A button that changes the wand to `result`, and is disabled if there's no such wand.
view WandButton(result: Wand?, children: view(), ...button) {
  <button
    disabled={result is none}
    on.click={if result is some(wand) { studio.set_wand(wand) }}
    ...
  >
    children()
  </button>
}
