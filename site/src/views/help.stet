import widgets/dialog
import widgets/shortcuts
import ../keys

pub view Help(on.close) {
  <dialog.Dialog aria-label="How it works" on.close={on.close()}>
    <div class="stack">
      // With the focus on its button, a dialog that's taller than the window would open at its end.
      <h2 tabindex="-1" autofocus>"A note from the wandmaker"</h2>
      <p>
        "This wand is past mending. Flick it, and nothing happens. A few steps later it releases the "
        "spell, and then it repeats it, higher or lower. A clever apprentice can make music of that."
      </p>
      <ol>
        <li>
          <strong>"Draw a phrase. "</strong>
          "Press a step's number to keep it silent, and no echo will land there."
        </li>
        <li>
          <strong>"Set the wand. "</strong>
          "Delays count from the flick, and wrap around the loop. Shifts count notes of the scale."
        </li>
        <li>
          <strong>"Read the lanes. "</strong>
          "A flick and its notes share a color, and echoes that share a note are stacked in a capsule. "
          "Point at any echo to trace it, or Tab to its lane and use the arrows."
        </li>
        <li>
          <strong>"Solo a flick "</strong>
          "to hear it by itself. Press its name in the Flicks lane, or Tab to the names and use ↑ and "
          "↓. It stays solo while you adjust the wand, even if the search drops it, but never sounds "
          "a silent step or a banned note. Press “End solo” to hear them all again."
        </li>
        <li>
          <strong>"Ban a note "</strong>
          "that you never want to hear. Pick “Ban a note” and press its cell, or press a stray in the "
          "Misses lane. Press the ban in the same way to lift it."
        </li>
        <li>
          <strong>"Pin a flick "</strong>
          "to have it in every plan. Press its star, or pick “Pin a flick” and press any cell. Press "
          "again to unpin it. A pin rests while it would sound in a silent step, sound a banned note "
          "or, with “No strays”, sound a stray."
        </li>
        <li>
          <strong>"Chase a perfect spell, "</strong>
          "with no misses. Draw over an orange ring to adopt a stray, or try “Fit to my phrase”."
        </li>
      </ol>
      <shortcuts.Sheet commands={keys.commands}/>
      <button class="primary" on.click={on.close()}>"Back to the wand"</button>
    </div>
  </dialog.Dialog>
}
