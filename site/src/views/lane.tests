import test_tabs { open_tab, role, wait }

with test_tabs

test "the keyboard can find out why a note is missing" {
  tab = open_tab("/")
  tab.click("No strays")
  tab.focus("C4 at step 1")
  for key in ["tab", "tab", "tab", "right"] { tab.press(key) }
  wait(1s)
  expect tab.texts(role(:tooltip))
    == ["Missing: E4 at step 2. It would take one more flick, and add 1 stray."]
}
