// Compares the Spellbook's list with a plain model of its rules. Every piece here is some of four
// notes with different names, so its title says all that's in it.
import random
import test_tabs { BrowserTab, css, open_blank_tab }
import ./pressing { own_pieces, press_each, press_keys }
import ./storing { store_last_piece }

with test_tabs

const names = ["C4", "D4", "E4", "F4"]

// The steps that have a note, in order.
type Tune = List<Int>

fn title(tune: Tune) -> Text {
  "{tune.size.with_noun("note", "notes")} at 100: {tune.map(step => names[step]).join(" ")}"
}

fn notation_of(tune: Tune) -> Text {
  steps = List.filled_by(8, step => if tune.has(step) { "{step}" } else { "." })
  "1:0,2:0/{steps.join(",")}/major/100/every_note/any"
}

// Each piece gets a new number when it begins, however like another it is.
type Version { number: Int, tune: Tune }

// What an Undo or a Redo leads to, and whether that edits a piece or leaves it for another.
type Move { to: Version, is_edit: Bool }

// `offers` has what was removed for each notice that still shows, and how many came after it.
type Model {
  shown: Version,
  last: Tune,
  listed: List<Version>,
  begun: Int = 0,
  offers: List<(List<Version>, Int)> = [],
  done: List<Move> = [],
  undone: List<Move> = [],
}

// Pieces that match are shown once.
fn Model.rows(self) -> List<Tune> { Set.of(@listed.map(it => it.tune)).keys() }

fn Model.begin(edit self, tune: Tune) -> Version {
  @begun += 1
  Version { number: @begun, tune }
}

fn Model.pick(edit self, tune: Tune) -> Version {
  if @listed.find_where(it => it.tune == tune) is some(at) { return @listed[at] }
  @begin(tune)
}

fn Model.show(edit self, next: Version, is_edit: Bool) {
  if is_edit {
    if @listed.find(@shown) is some(own) { _ = @listed.remove(own) }
    if not next.tune.is_empty() { @listed.insert(0, next) }
  }

  (@shown, @last) = (next, next.tune)
}

fn Model.move_to(edit self, next: Version, is_edit: Bool) {
  if next.tune == @shown.tune {
    @shown = next
    return
  }

  @done.push(Move { to: @shown, is_edit })
  @undone.clear()
  @show(next, is_edit)
}

type Act = toggle_note | clear | link | pick | remove | put_back | undo | redo | reload

// These use the keyboard alone, which the simulated browser can follow.
fn perform(act: Act, choice: Int, tab: BrowserTab, edit model: Model) {
  rows = model.rows()
  match act {
    :toggle_note => {
      step = choice % names.size
      tab.press_in("{names[step]} at step {step + 1}", "enter")
      tune = [0, 1, 2, 3].filter(other => model.shown.tune.has(other) != (other == step))
      model.move_to(Version { ..model.shown, tune }, true)
    }
    :clear => {
      tab.press_in("Clear the phrase", "enter")
      blank = model.begin([])
      model.move_to(blank, false)
    }
    :link | :pick | :remove if rows.is_empty() => {}

    // The link is to a listed piece's double, and opening it doesn't make it the last piece.
    :link => {
      (double, last) = (model.begin(rows[choice % rows.size]), copy model.last)
      tab.visit("/#{notation_of(double.tune)}")
      model.move_to(double, false)
      model.last = last
    }
    :pick => {
      picked = model.pick(rows[choice % rows.size])
      press_each(tab, ["Spellbook", title(picked.tune)])
      model.move_to(picked, false)
    }
    :remove => {
      tune = rows[choice % rows.size]
      press_each(tab, ["Spellbook", "Remove {title(tune)}"])
      at = model.listed.find_where(it => it.tune == tune) else panic("a row is listed")
      removed = model.listed.filter(it => it.tune == tune)
      model.listed.retain(it => it.tune != tune)
      model.offers.push((removed, model.listed.size - at))
    }
    :put_back => {
      (removed, older) = model.offers.pop() else return
      press_keys(tab, ["f8", "enter"])
      for version in removed.filter(it => not model.listed.has(it)) {
        model.listed.insert(max(0, model.listed.size - older), version)
      }
    }
    :undo => {
      tab.press("ctrl+z")
      move = model.done.pop() else return
      model.undone.push(Move { ..move, to: model.shown })
      model.show(move.to, move.is_edit)
    }
    :redo => {
      tab.press("ctrl+shift+z")
      move = model.undone.pop() else return
      model.done.push(Move { ..move, to: model.shown })
      model.show(move.to, move.is_edit)
    }
    :reload => {
      tab.reload()
      shown = model.pick(copy model.last)
      model = Model { shown, last: model.last, listed: model.listed, begun: model.begun }
    }
  }
}

test "a piece leaves the list only when it's removed, or that very piece is edited" {
  set_time_limit(120s)
  first = Version { number: 0, tune: [0, 1] }
  var rng = random.new(each(0..4))
  var model = Model { shown: first, last: first.tune, listed: [first] }
  tab = open_blank_tab()
  store_last_piece(tab, notation_of(first.tune))
  tab.visit("/")
  for _ in 0..60 {
    act = if rng.below(3) == 0 { Act.toggle_note } else { Act.all[rng.below(Act.all.size)] }
    perform(act, rng.below(12), tab, edit model)
    expect own_pieces(tab) == model.rows().map(title)
    expect tab.count(css(".cell[aria-pressed='true']")) == model.shown.tune.size
  }
}
