import random
import test_tabs { BrowserTab, css, open_blank_tab, open_tab }
import ./dragging { drag, on_chart }
import ./pressing { link_of, own_pieces, press_each, press_keys }
import ./reading { figures }
import ./rules/notation
import ./rules/piece { Piece, loop_lengths }
import ./rules/words
import ./storing { store_last_piece, stored_last_piece }
import ./tunes { ode_to_joy, three }

with test_tabs

fn press_on_length(tab: BrowserTab, keys: [Str]) {
  tab.focus("Loop length")
  press_keys(tab, keys)
}

fn newest_notice(tab: BrowserTab) -> Text? {
  tab.texts(css(".toast")).first().map(text => text.replace(" ×", ""))
}

test "two presses of ↓ give the tune twice over, and are one step to undo" {
  tab = open_tab(three)
  press_on_length(tab, ["down", "down"])
  expect link_of(tab) == three.replace(".,0,.,2,.,4,.,.", ".,0,.,2,.,4,.,.,.,0,.,2,.,4,.,.")
  tab.press("ctrl+z")
  expect link_of(tab) == three
}

// Chromium forgets the 1 after a second of real time, so an overloaded machine can get 12 steps.
test "typing 16 keeps the steps that fit, and counts what's cut from before the 1" {
  set_time_limit(120s)
  tab = open_tab(ode_to_joy)
  press_on_length(tab, ["1", "6"])
  expect figures(tab)[0] == "15 notes"
  expect newest_notice(tab) == "That cut off 15 notes, which Undo will bring back."
  expect link_of(tab) == ode_to_joy.replace(",2,2,3,4,4,3,2,1,0,0,1,2,1,0,0,./", "/")
}

test "going up a length and down again changes nothing, unless the focus leaves in between" {
  set_time_limit(120s)
  tab = open_tab(ode_to_joy)
  press_on_length(tab, ["up", "down"])
  expect link_of(tab) == ode_to_joy
  press_on_length(tab, ["up", "tab", "shift+tab", "down"])
  expect link_of(tab) == ode_to_joy.replace("0,0,1,2,1,0,0,./", "2,2,3,4,4,3,2,1/")
}

// Each length cuts something different from this, and its six pins can't all be repeated.
const marked = "1:0,3:2/0p1p2p3,_,.x4,.p0p5,.,.,2,.,.,4,_,.,.,.x1,1,.,.p3,.,_,.,.x7,.,5,./major/130/every_note/any"

// Each run of lengths is one step in this history, which is made when the run ends.
type Model { shown: Piece, before_run: Piece, done: List<Piece> = [], undone: List<Piece> = [] }

fn Model.end_run(edit self) {
  if @shown == @before_run { return }
  @done.push(@before_run)
  @undone.clear()
  @before_run = @shown
}

type Act = up | down | pick | leave | undo | redo

fn perform(act: Act, choice: Int, tab: BrowserTab, edit model: Model) {
  at = loop_lengths.find(model.shown.phrase.steps) else panic("not a length")
  match act {
    :up | :down | :pick => {
      to = match act {
        :up => at - 1
        :down => at + 1
        else => choice
      }

      steps = loop_lengths.get(to) else return
      if to == at { return }
      if act == :pick { tab.type("Loop length", "{steps} steps") } else { tab.press(act.name) }
      model.shown.phrase = model.before_run.phrase.resized(steps)
      if words.cut_off(model.before_run.phrase, steps) is some(things) {
        expect newest_notice(tab) == "That cut off {things}, which Undo will bring back."
      }
    }
    :leave => {
      press_on_length(tab, ["tab", "shift+tab"])
      model.end_run()
    }
    :undo => {
      tab.press("ctrl+z")
      model.end_run()
      earlier = model.done.pop() else return
      model.undone.push(model.shown)
      (model.shown, model.before_run) = (earlier, earlier)
    }
    :redo => {
      tab.press("ctrl+shift+z")
      if model.shown != model.before_run { return }
      later = model.undone.pop() else return
      model.done.push(model.shown)
      (model.shown, model.before_run) = (later, later)
    }
  }
}

test "any run of lengths comes out as one choice of the last, in the piece, its notice and Undo" {
  set_time_limit(120s)
  piece = notation.parse(marked) else panic("not a piece")
  var rng = random.new(each(0..3)), model = Model { shown: piece, before_run: piece }
  tab = open_blank_tab()
  store_last_piece(tab, marked)
  tab.visit("/")
  tab.focus("Loop length")
  for _ in 0..30 {
    act = Act.all[rng.below(if rng.below(3) == 0 { 3 } else { Act.all.size })]
    perform(act, rng.below(loop_lengths.size), tab, edit model)
    is_changed = model.shown != model.before_run
    expect stored_last_piece(tab) == notation.write(model.shown)
    expect tab.is_enabled("Undo") == (is_changed or not model.done.is_empty())
    expect tab.is_enabled("Redo") == not (is_changed or model.undone.is_empty())
  }
}

test "a link or a finger ends a run, though the focus stays on Loop length" {
  tab = open_tab(three)
  press_on_length(tab, ["down"])
  twelve = three.replace("4,.,./", "4,.,.,.,0,.,2/")
  is_link = each(true, false)
  if is_link { tab.visit(twelve) } else { drag(tab, :finger, on_chart(3, 2), on_chart(7, 2)) }

  expect tab.is_focused("Loop length")
  tab.press("down")
  changed = if is_link { copy twelve } else { twelve.replace("3:2", "7:2") }
  expect link_of(tab) == changed.replace(",2/", ",2,.,0,.,2/")
  tab.press("ctrl+z")
  expect link_of(tab) == changed
}

test "a reload ends a run, so the next length repeats the one that was reached" {
  tab = open_tab(three)
  press_on_length(tab, ["down"])
  expect tab.value("Loop length") == "12"
  tab.reload()
  press_on_length(tab, ["down"])
  expect link_of(tab) == three.replace("4,.,./", "4,.,.,.,0,.,2,.,0,.,2/")
  expect own_pieces(tab) == ["7 notes at 130: C4 E4 G4 C4…"]
}

test "a run that comes back to where it began leaves the Spellbook as it was" {
  tab = open_tab(three)
  press_on_length(tab, ["down", "up"])
  expect own_pieces(tab) == []

  // The older of these has its one note on a step that the run will cut.
  press_on_length(tab, ["down"])
  press_each(tab, ["Clear the phrase", "D4 at step 12", "Clear the phrase", "C4 at step 1"])

  listed = own_pieces(tab)
  press_each(tab, ["Spellbook", "1 note at 130: D4"])
  press_on_length(tab, ["up", "down", "down", "up"])
  expect listed.size == 3 and own_pieces(tab) == listed
  tab.press_in("D4 at step 12", "enter")
  expect own_pieces(tab) == [listed[0], listed[2]]
}

test "a length on the way ends a solo whose step it cuts" {
  set_time_limit(120s)
  tab = open_tab(ode_to_joy)
  tab.press_in("Solo Flick 9 (G4 at step 31)", "enter")
  expect tab.is_visible("End solo")
  press_on_length(tab, ["up", "down"])
  expect not tab.is_visible("End solo")
}
