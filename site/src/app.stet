import widgets/toasts
import widgets/tooltips
import ./keys
import ./player
import ./speaker { Speaker, WebAudio }
import ./views/score { Score }
import ./views/search_panel { SearchPanel }
import ./views/toolbar { Toolbar }
import ./views/transport { Transport }
import ./views/wand_panel { WandPanel }

with Speaker = WebAudio {}

// All sound comes from the loop's steps, so no handler can play a note that has no flick.
claim never uses Speaker.ring except [player.sound]

view Page() {
  <div class="page dark" on.keydown={keys.press(event)} on.pointerdown={keys.notice_pointer()}>
    <header>
      <hgroup>
        <h1>"The Wand That Fires " <em>"Late"</em></h1>
        <p>
          "Write the rhythm you want to hear. The page finds the few flicks whose echoes play it."
        </p>
      </hgroup>
      <Toolbar/>
    </header>
    <main>
      <div class="panel">
        <Transport/>
        <Score/>
      </div>
      <aside>
        <section id="wand" class="panel" aria-label="The wand"><WandPanel/></section>
        <section id="search" class="panel" aria-label="The search"><SearchPanel/></section>
      </aside>
    </main>
    <tooltips.Tooltips delay={150ms}/>
    <toasts.ToastList/>
  </div>
}
