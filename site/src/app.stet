import widgets/toasts
import widgets/tooltips
import ./views/score { Score }

view Page() {
  <div class="page dark">
    <header>
      <hgroup>
        <h1>"The Wand That Fires " <em>"Late"</em></h1>
        <p>
          "Write the rhythm you want to hear. The page finds the few flicks whose echoes play it."
        </p>
      </hgroup>
    </header>
    <main>
      <div class="panel">
        <Score/>
      </div>
    </main>
    <tooltips.Tooltips delay={150ms}/>
    <toasts.ToastList/>
  </div>
}
