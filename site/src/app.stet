import widgets/toasts
import widgets/tooltips
import ./gestures
import ./keys
import ./player
import ./second_click
import ./solo
import ./speaker { Speaker, WebAudio }
import ./views/score { Score }
import ./views/search_panel { SearchPanel }
import ./views/solo_bar { SoloBar }
import ./views/toolbar { Toolbar }
import ./views/transport { Transport }
import ./views/wand_panel { WandPanel }

with Speaker = WebAudio {}

// Only a step of the loop rings a chime, so no handler can ring one of its own.
claim never uses Speaker.ring except [player.sound]

view Page() {
  // If a page that's scrolled to its end got shorter, it would slide under the pointer, and a
  // stroke would take that for a drag. So it doesn't until the gesture is over.
  var height_at_press = 0.0

  <div
    class="page dark"
    class.soloing={solo.flick is not none}
    style.min-height={if gestures.is_active { "{@height_at_press}px" } else { "auto" }}
    on.keydown={keys.press(event)}
    on.pointerdown={
      keys.notice_pointer()
      @height_at_press = event.height
    }
    on.pointerup={gestures.finish(event.id)}
    on.pointercancel={gestures.cancel(event.id)}
  >
    <header>
      <hgroup>
        <h1>"The Wand That Fires " <em>"Late"</em></h1>
        <p>
          "Write the rhythm you want to hear. The page finds the few flicks whose echoes play it."
        </p>
      </hgroup>
      <Toolbar/>
    </header>
    <tooltips.Tooltips delay={150ms} popup_class="tip"/>
    <main>
      <div class="panel">
        <Transport/>
        <Score/>
      </div>
      <aside>
        <section id="wand" class="panel" aria-label="The wand"><WandPanel/></section>
        <section id="search" class="panel" aria-label="The search"><SearchPanel/></section>
      </aside>
    </main>
    <SoloBar/>
    <second_click.Cover/>
    <toasts.ToastList/>
  </div>
}
