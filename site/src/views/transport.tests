import test_tabs { css, open_tab }
import ../dragging { begin_drag, hold, inside, lift, move_to, on_slider }

with test_tabs

test "the tempo goes back if its slide is interrupted" {
  tab = open_tab("/")
  begin_drag(tab, :finger, on_slider(20.0), on_slider(40.0))
  expect tab.value("Tempo") != "130"
  tab.cancel_touch()
  expect tab.value("Tempo") == "130" and tab.is_disabled("Undo")
}

test "a tap, a click, a key and a slide that ends off the page are each one step to undo" {
  tab = open_tab("/")
  tab.resize(1800, 800)
  var tempos: List<Text> = ["130"]
  hold(tab, :finger, on_slider(20.0))
  lift(tab, :finger)
  tempos.push(tab.value("Tempo"))
  tab.click("Tempo")
  tempos.push(tab.value("Tempo"))
  tab.pointer_down()
  for x in [20.0, -900.0] { move_to(tab, :mouse, on_slider(x)) }
  tab.point_at(css("html"), 5.0, 5.0)
  tab.pointer_up()
  tab.press("right")
  expect tab.value("Tempo") == "41" and Set.of(tempos).size == 3

  for tempo in reverse tempos + ["40"] {
    tab.click("Undo")
    expect tab.value("Tempo") == tempo
  }

  expect tab.is_disabled("Undo")
}

test "the slider and the loop's length keep their values if they're changed during a stroke" {
  tab = open_tab("/")
  hold(tab, :finger, inside("C6 at step 1"))
  tab.press_in("Tempo", "right")
  tab.type("Loop length", "8 steps")
  lift(tab, :finger)
  expect (tab.value("Tempo"), tab.value("Loop length")) == ("130", "16")
  expect tab.count(css(".toast")) == 0
}
