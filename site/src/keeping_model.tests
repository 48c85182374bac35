// Compares the Spellbook's list with a plain model of its rules. Every piece here is some of four
// notes with different names, so its title says all that's in it.
import random
import test_tabs { BrowserTab, css, open_blank_tab }
import ./reading { own_pieces }

with test_tabs

const names = ["C4", "D4", "E4", "F4"]

// The steps that have a note, in order.
type Tune = List<Int>

fn title(tune: Tune) -> Text {
  "{tune.size.with_noun("note", "notes")} at 100: {tune.map(step => names[step]).join(" ")}"
}

// A step in the history, which either edited a piece or left it for another.
type Move { from: Tune, to: Tune, is_edit: Bool }

// `offers` has each removed piece whose notice still shows, and how many pieces came after it.
type Model {
  shown: Tune,
  listed: List<Tune>,
  offers: List<(Tune, Int)> = [],
  done: List<Move> = [],
  undone: List<Move> = [],
}

fn Model.show(edit self, tune: Tune, is_edit: Bool) {
  if is_edit {
    before = copy @shown
    @listed.retain(other => other != before and other != tune)
    if not tune.is_empty() { @listed.insert(0, tune) }
  }

  @shown = tune
}

fn Model.move_to(edit self, tune: Tune, is_edit: Bool) {
  if tune == @shown { return }
  @done.push(Move { from: @shown, to: tune, is_edit })
  @undone.clear()
  @show(tune, is_edit)
}

type Act = toggle_note | clear | pick | remove | put_back | undo | redo | reload

// These use the keyboard alone, which the simulated browser can follow.
fn perform(act: Act, choice: Int, tab: BrowserTab, edit model: Model) {
  match act {
    :toggle_note => {
      step = choice % names.size
      tab.press_in("{names[step]} at step {step + 1}", "enter")
      tune = [0, 1, 2, 3].filter(other => model.shown.has(other) != (other == step))
      model.move_to(tune, true)
    }
    :clear => {
      tab.press_in("Clear the phrase", "enter")
      model.move_to([], false)
    }
    :pick | :remove if model.listed.is_empty() => {}
    :pick => {
      tune = copy model.listed[choice % model.listed.size]
      for label in ["Spellbook", title(tune)] { tab.press_in(label, "enter") }
      model.move_to(tune, false)
    }
    :remove => {
      at = choice % model.listed.size
      tune = model.listed.remove(at)
      for label in ["Spellbook", "Remove {title(tune)}"] { tab.press_in(label, "enter") }
      model.offers.push((tune, model.listed.size - at))
    }
    :put_back => {
      (tune, older) = model.offers.pop() else return
      for key in ["f8", "enter"] { tab.press(key) }
      if not model.listed.has(tune) { model.listed.insert(max(0, model.listed.size - older), tune) }
    }
    :undo => {
      tab.press("ctrl+z")
      move = model.done.pop() else return
      model.show(move.from, move.is_edit)
      model.undone.push(move)
    }
    :redo => {
      tab.press("ctrl+shift+z")
      move = model.undone.pop() else return
      model.show(move.to, move.is_edit)
      model.done.push(move)
    }
    :reload => {
      tab.reload()
      model = Model { shown: model.shown, listed: model.listed }
    }
  }
}

test "a piece leaves the list only when it's removed, or that very piece is edited" {
  set_time_limit(120s)
  var rng = random.new(each(0..4)), model = Model { shown: [0, 1], listed: [[0, 1]] }
  tab = open_blank_tab()
  tab.store(:local, "piece", `"1:0,2:0/0,1,.,.,.,.,.,./major/100/every_note/any"`)
  tab.visit("/")
  for _ in 0..60 {
    act = if rng.below(3) == 0 { Act.toggle_note } else { Act.all[rng.below(Act.all.size)] }
    perform(act, rng.below(12), tab, edit model)
    expect own_pieces(tab) == model.listed.map(title)
    expect tab.count(css(".cell[aria-pressed='true']")) == model.shown.size
  }
}
