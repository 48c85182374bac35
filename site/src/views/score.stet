// The lanes, one above another, with a column for each step of the loop.
import ../studio
import ./echo_lane { EchoLane, echo_size }
import ./flick_lane { FlickLane }
import ./miss_lane { MissLane }
import ./phrase_lane { PhraseLane }

// These are in pixels, and score.css has to agree with them.
const narrowest_step = echo_size
const gutter = 44

pub view Score() {
  <div class="score">
    <small class="more steps-{studio.phrase.steps}">
      "Scroll the step numbers sideways for the rest of the loop."
    </small>
    <div class="lanes" style.min-width="{studio.phrase.steps * narrowest_step + gutter}px">
      <PhraseLane/>
      <FlickLane plan={studio.plan} resting={studio.resting} scale={studio.scale}/>
      <EchoLane plan={studio.plan} scale={studio.scale}/>
      <MissLane plan={studio.plan} scale={studio.scale}/>
    </div>
  </div>
}
