// The choice of what a press on the grid does, and a key to what's drawn there.
import icons { Icon }
import ../brushes { Brush }

table icon_of(brush: Brush) -> icons.Drawing {
  :draw => icons.pencil
  :pin  => icons.pin
  :ban  => icons.x
}

pub view BrushBar() {
  <div class="brushes">
    <div class="segmented" role="group" aria-label="What a press on the grid does">
      for brush in Brush.all {
        <button aria-pressed={brush == brushes.brush} on.click={brushes.pick(brush)}>
          <Icon name={icon_of(brush)}/>{brush.label}
        </button>
      }
    </div>
    <small class="key">
      <span><Icon class="pin-sign" name={icons.pin}/>"Pin"</span>
      <span><Icon class="rest-sign" name={icons.pin_off}/>"Resting pin"</span>
      <span><Icon class="ban-sign" name={icons.x}/>"Ban"</span>
      <span><i></i>"Stray"</span>
    </small>
  </div>
}
