import test_tabs { css, open_tab }

with test_tabs

test "the tempo goes back if its slide is interrupted" {
  tab = open_tab("/")
  tab.finger_down("Tempo", 20.0, 8.0)
  tab.finger_move("Tempo", 40.0, 8.0)
  expect tab.value("Tempo") != "130"
  tab.cancel_touch()
  expect tab.value("Tempo") == "130" and tab.is_disabled("Undo")
}

test "a tap, a click, a key and a slide that ends off the page are each one step to undo" {
  tab = open_tab("/")
  tab.resize(1800, 800)
  var tempos: List<Text> = ["130"]
  tab.finger_down("Tempo", 20.0, 8.0)
  tab.finger_up()
  tempos.push(tab.value("Tempo"))
  tab.click("Tempo")
  tempos.push(tab.value("Tempo"))
  tab.pointer_down()
  for x in [20.0, -900.0] { tab.point_at("Tempo", x, 8.0) }
  tab.point_at(css("html"), 5.0, 5.0)
  tab.pointer_up()
  tab.press("right")
  expect tab.value("Tempo") == "41" and Set.of(tempos).size == 3

  for tempo in reverse tempos + ["40"] {
    tab.click("Undo")
    expect tab.value("Tempo") == tempo
  }

  expect tab.is_disabled("Undo")
}

test "the slider and the loop's length keep their values if they're changed during a stroke" {
  tab = open_tab("/")
  tab.finger_down("C6 at step 1", 8.0, 8.0)
  tab.press_in("Tempo", "right")
  tab.type("Loop length", "8 steps")
  tab.finger_up()
  expect (tab.value("Tempo"), tab.value("Loop length")) == ("130", "16")
  expect tab.count(css(".toast")) == 0
}
