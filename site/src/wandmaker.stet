// Fits the wand to the phrase, on another thread so that the loop plays on.
import worker
import widgets/toasts
import ./gestures
import ./rules/fitting { better_wand }
import ./rules/words
import ./studio

pub action fit_wand() {
  skip if running

  piece = studio.piece
  answer = await worker.run(() => better_wand(piece))
  match answer {
    none => toasts.show("The search for a wand couldn't be run.", kind: :error)
    _ if studio.piece != piece or gestures.is_active =>
      toasts.show("The piece changed meanwhile, so the wand was left alone.")
    some(none) => toasts.show("No better wand was found for this phrase.")
    some(some(wand)) => {
      before = words.tally(studio.plan)
      studio.set_wand(wand)
      toasts.show("Now it's {words.tally(studio.plan)}. It was {before}.", kind: :success)
    }
  }
}
