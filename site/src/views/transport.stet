// The controls for listening.
import icons { Icon }
import ../player
import ../rules/piece { fastest_tempo, slowest_tempo }
import ../rules/tones { Listening }
import ../studio

pub view Transport() {
  <div class="transport">
    <button class="primary" on.click={player.play_or_stop()}>
      if player.is_playing {
        <Icon name={icons.square}/>"Stop"
      } else {
        <Icon name={icons.play}/>"Play"
      }
    </button>
    <div class="segmented" role="group" aria-label="What to hear">
      for choice in Listening.all {
        <button
          aria-pressed={choice == player.listening}
          data-tip={choice.hint}
          on.click={player.listen(choice)}
        >
          {choice.label}
        </button>
      }
    </div>
    <label>
      "Tempo"
      <input
        type="range"
        aria-label="Tempo"
        min={slowest_tempo}
        max={fastest_tempo}
        value={studio.piece.tempo}
        on.input={studio.slide_tempo(value)}
        on.change={studio.end_gesture(true)}
        // A slider that's let go where it began reports no change.
        on.pointerup={studio.end_gesture(true)}
        on.pointercancel={studio.end_gesture(false)}
      />
      <span>"{studio.piece.tempo}"</span>
    </label>
  </div>
}
