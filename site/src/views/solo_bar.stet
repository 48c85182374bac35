// Names the solo. It floats over the page, so that it's still in view at the wand, and so that
// nothing moves under the pointer when it comes, goes or changes its words.
import icons { Icon }
import ../rules/words
import ../solo
import ../studio

pub view SoloBar() {
  <div class="solo-bar" aria-live="polite" tabindex="-1">
    if solo.flick is some(flick) {
      <section aria-label="Solo">
        <Icon name={icons.headphones}/>
        <p>
          <strong>{words.solo(flick, studio.plan, studio.scale)}</strong>
          if words.left_out(flick, studio.plan, studio.scale) is some(notes) {
            <small>{notes}</small>
          }
        </p>
        <button on.click={solo.end()}>"End solo"</button>
      </section>
    }
  </div>
}
