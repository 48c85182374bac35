import test_tabs { open_tab }

with test_tabs

test "the tempo goes back if its slide is interrupted" {
  tab = open_tab("/")
  tab.finger_down("Tempo", 20.0, 8.0)
  tab.finger_move("Tempo", 40.0, 8.0)
  expect tab.value("Tempo") != "130"
  tab.cancel_touch()
  expect tab.value("Tempo") == "130" and tab.is_disabled("Undo")
}
