// The controls for listening.
import icons { Icon }
import ../gestures
import ../player
import ../rules/piece { Tempo, fastest_tempo, slowest_tempo }
import ../rules/tones { Listening }
import ../studio

// The pointer that's on the slider. It stays there even if Undo takes its slide back.
var holder: Int? = none

fn slide(tempo: Tempo) {
  match @holder {
    none => studio.set_tempo(tempo)
    some(pointer) => if gestures.is_dragging(:tempo, pointer) { studio.preview_tempo(tempo) }
  }
}

fn let_go(event: PointerEvent) {
  if @holder == event.id { @holder = none }
}

pub view Transport() {
  <div class="transport">
    <button class="primary" on.click={player.play_or_stop()}>
      if player.is_playing {
        <Icon name={icons.square}/>"Stop"
      } else {
        <Icon name={icons.play}/>"Play"
      }
    </button>
    <div class="segmented" role="group" aria-label="What to hear">
      for choice in Listening.all {
        <button
          aria-pressed={choice == player.listening}
          data-tip={choice.hint}
          on.click={player.listen(choice)}
        >
          {choice.label}
        </button>
      }
    </div>
    <label class.busy={gestures.is_active}>
      "Tempo"
      <input
        type="range"
        aria-label="Tempo"
        min={slowest_tempo}
        max={fastest_tempo}
        value={studio.piece.tempo}
        on.input={slide(value)}
        on.pointerdown={if gestures.begin(:tempo, event) { @holder = event.id }}
        on.pointerup={let_go(event)}
        on.pointercancel={let_go(event)}
      />
      <span>"{studio.piece.tempo}"</span>
    </label>
  </div>
}
