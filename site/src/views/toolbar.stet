// The controls for the piece as a whole.
import icons { Icon }
import widgets/menus
import ../history
import ../keeping
import ../lengths
import ../rules/conjure { conjure }
import ../rules/examples { examples }
import ../rules/piece { Piece, loop_lengths }
import ../rules/scale { Scale }
import ../rules/words
import ../sharing
import ../studio
import ./help { Help }

pub view Toolbar() {
  var shows_help = false

  <div class="toolbar">
    <Spellbook/>
    <select
      aria-label="Loop length"
      value={studio.phrase.steps}
      on.change={lengths.choose(value)}
      on.blur={lengths.end_run()}
    >
      for steps in loop_lengths { <option value="{steps}">"{steps} steps"</option> }
    </select>
    <select aria-label="Scale" value={studio.scale} on.change={studio.set_scale(value)}>
      for scale in Scale.all { <option value={scale.name}>{scale.label}</option> }
    </select>
    <div class="tools">
      <Tool label="Clear the phrase" on.click={studio.clear_phrase()}>
        <Icon name={icons.eraser}/>
      </Tool>
      <Tool label="Undo" disabled={not history.can_undo} on.click={studio.undo()}>
        <Icon name={icons.undo_2}/>
      </Tool>
      <Tool label="Redo" disabled={not history.can_redo} on.click={studio.redo()}>
        <Icon name={icons.redo_2}/>
      </Tool>
      <Tool label="Copy a link" on.click={sharing.copy_link()}><Icon name={icons.link}/></Tool>
      <Tool label="How it works" on.click={@shows_help = true}>
        <Icon name={icons.circle_question_mark}/>
      </Tool>
    </div>
    if @shows_help { <Help on.close={@shows_help = false}/> }
  </div>
}

view Spellbook() {
  <menus.Menu>
    view label() { <Icon name={icons.book_open}/>"Spellbook" }
    for example in examples {
      <menus.MenuItem on.click={studio.open(example.piece, :fresh)}>{example.title}</menus.MenuItem>
    }
    <hr/>
    <menus.MenuItem on.click={studio.open(conjure(Random.below(1_000_000_000)), :fresh)}>
      <Icon name={icons.sparkles}/>"Conjure a new one"
    </menus.MenuItem>
    if not keeping.rows.is_empty() {
      <hr/>
      <small class="own-heading">"Your pieces. Clear starts one, × removes one."</small>
      for index, piece in keeping.rows key index { <OwnPiece piece={piece}/> }
    }
  </menus.Menu>
}

view OwnPiece(piece: Piece) {
  live title = words.title(piece)

  <div class="own-piece" role="none">
    <menus.MenuItem on.click={studio.open(piece, :listed)}>{@title}</menus.MenuItem>
    <menus.MenuItem aria-label="Remove {@title}" on.click={keeping.remove(piece)}>
      <Icon name={icons.x}/>
    </menus.MenuItem>
  </div>
}

view Tool(label: Str, children: view(), ...button) {
  <button class="ghost icon" aria-label={label} data-tip={label} ...>children()</button>
}
