import widgets/dialog
import widgets/shortcuts
import ../keys

pub view Help(on.close) {
  <dialog.Dialog aria-label="How it works" on.close={on.close()}>
    <div class="stack">
      <h2>"A note from the wandmaker"</h2>
      <p>
        "This wand is past mending. Flick it, and nothing happens. A few steps later it releases the "
        "spell, and then it repeats it, higher or lower. A clever apprentice can make music of that."
      </p>
      <ol>
        <li>
          <strong>"Draw a phrase. "</strong>
          "Press a step's number to keep it silent, and no echo will land there."
        </li>
        <li>
          <strong>"Set the wand. "</strong>
          "Delays count from the flick, and wrap around the loop. Shifts count notes of the scale."
        </li>
        <li>
          <strong>"Read the lanes. "</strong>
          "A flick and its notes share a color, and echoes that share a note are stacked in a capsule. "
          "Point at any echo to trace it, or Tab to its lane and use the arrows."
        </li>
        <li>
          <strong>"Chase a perfect spell, "</strong>
          "with no misses. Draw over an orange ring to adopt a stray, or try “Fit to my phrase”."
        </li>
      </ol>
      <shortcuts.Sheet commands={keys.commands}/>
      <button class="primary" on.click={on.close()}>"Back to the wand"</button>
    </div>
  </dialog.Dialog>
}
