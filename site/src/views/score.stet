// The lanes, one above another, with a column for each step of the loop.
import ../studio
import ./echo_lane { EchoLane }
import ./flick_lane { FlickLane }
import ./miss_lane { MissLane }
import ./phrase_lane { PhraseLane }

pub view Score() {
  <div class="score">
    <div class="lanes" style.min-width="{studio.phrase.steps * 19 + 40}px">
      <PhraseLane/>
      <FlickLane plan={studio.plan} scale={studio.scale}/>
      <EchoLane plan={studio.plan} scale={studio.scale}/>
      <MissLane plan={studio.plan} scale={studio.scale}/>
    </div>
  </div>
}
