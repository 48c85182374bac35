// Loop lengths that are chosen one after another are a run, and count as one choice of the last.
import widgets/toasts
import ./gestures
import ./history { Checkpoint }
import ./rules/phrase { LoopLength }
import ./rules/words

// Each length is made afresh from `start`. `revision` is the history's after the latest length, so
// the run is over once anything else has changed the piece.
type Run { start: Checkpoint, revision: Int }

var run: Run? = none

pub fn end_run() { @run = none }

fn start_of_run() -> Checkpoint {
  if @run is some(run) and run.revision == history.revision {
    run.start
  } else {
    history.checkpoint()
  }
}

pub fn choose(steps: LoopLength) {
  if gestures.is_active or steps == history.piece.phrase.steps { return }
  start = start_of_run()
  original = start.phrase()
  history.revise_from(start, original.resized(steps))
  @run = if steps == original.steps { none } else { Run { start, revision: history.revision } }

  if words.cut_off(original, steps) is some(things) {
    toasts.show("That cut off {things}, which Undo will bring back.")
  }
}
