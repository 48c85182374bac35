import test_tabs { css, open_blank_tab, open_tab }
import ./pressing { click_each, link_of }
import ./reading { figures }
import ./storing { store_last_piece }
import ./tunes { two_notes }

with test_tabs

test "a copied link opens the same piece for a friend" {
  tab = open_tab("/")
  tab.click("C4 at step 15")
  tab.type("Tempo", "90")
  friend = open_tab(link_of(tab), browser: "friend")
  expect figures(friend) == ["16 notes", "4 flicks", "16 of 16 covered", "0 missing, 0 strays"]
  expect friend.value("Tempo") == "90"
}

test "changes to a shared piece outlast a reload" {
  tab = open_tab(two_notes)
  tab.click("C4 at step 5")
  tab.type("Tempo", "90")
  tab.reload()
  expect figures(tab)[0] == "3 notes" and tab.value("Tempo") == "90"
}

test "looking at a link doesn't cost the player their own piece" {
  tab = open_tab("/")
  tab.click("C4 at step 15")
  tab.visit(two_notes)
  expect figures(tab)[0] == "2 notes"
  expect figures(open_tab("/"))[0] == "16 notes"
  tab.click("Undo")
  expect figures(tab)[0] == "16 notes"
}

test "what's undone stays undone after a reload" {
  tab = open_tab("/")
  tab.click("Clear the phrase")
  tab.click("Undo")
  tab.reload()
  expect figures(tab)[0] == "15 notes"
}

test "what's redone stays done after a reload" {
  tab = open_tab("/")
  click_each(tab, ["Clear the phrase", "Undo", "Redo"])
  tab.reload()
  expect figures(tab)[0] == "0 notes"
}

test "two tabs keep their own pieces, and the last change is the one that's remembered" {
  (first, second) = (open_tab("/"), open_tab("/"))
  first.click("Clear the phrase")
  second.click("C4 at step 15")
  first.click("C4 at step 1")
  expect [first, second, open_tab("/")].map(tab => figures(tab)[0])
    == ["1 note", "16 notes", "1 note"]
}

test "a damaged link is refused, and damaged storage gives the first lesson" {
  tab = open_blank_tab()
  store_last_piece(tab, "1:0/nonsense")
  tab.visit(two_notes[..20])
  expect tab.has_text(css(".toast"), "That link is damaged") and figures(tab)[0] == "15 notes"
}
