// Helpers that read the page's figures and drawings back. Steps count from 1 here, as on the page.
import test_tabs { BrowserTab, css }

// "Mary Had a Little Lamb", which has 26 notes in 32 steps, and takes all 16 flicks.
pub const mary =
  "/#1:0,4:0,9:0,12:0/2,1,0,1,2,2,2,.,1,1,1,.,2,4,4,.,2,1,0,1,2,2,2,2,1,1,2,1,0,.,.,."
    + "/major/130/every_note/any"

// The figure in each lane's heading.
pub fn figures(tab: BrowserTab) -> List<Text> { tab.texts(css(".figure")) }

// The steps at which the marks that match a selector are drawn, with one entry for each mark.
pub fn steps_of(tab: BrowserTab, selector: Str, steps: Int = 16) -> List<Int> {
  var found = List<Int>()
  for step in 1..=steps {
    middle = (F64(2 * step - 1) * 50.0 / F64(steps)).to_fixed(3)
    found.grow_by(tab.count(css("{selector}[x='{middle}%']")), step)
  }

  found
}

pub fn is_pressed(tab: BrowserTab, label: Str) -> Bool {
  tab.attribute(label, "aria-pressed") == "true"
}

// The release's delay, and then each repeat's delay and shift.
pub fn wand_settings(tab: BrowserTab) -> Text { tab.texts(css("#wand output")).join(", ") }

// The titles of the player's own pieces, as the Spellbook lists them.
pub fn own_pieces(tab: BrowserTab) -> List<Text> {
  tab.press_in("Spellbook", "enter")
  titles = tab.texts(css(".own-piece > :first-child"))
  tab.press("escape")
  titles
}

// The ticket for bans and pins calls this "Three". It has C4 at step 2, E4 at 4 and G4 at 6.
pub const three = "/#1:0,3:2/.,0,.,2,.,4,.,./major/130/every_note/any"

pub fn tally(tab: BrowserTab) -> Text { tab.texts(css("#search [role='status']")).join("") }

// What a lane's heading says about it. `lane` is the lane's id.
pub fn hint(tab: BrowserTab, lane: Str) -> Text { tab.texts(css("#{lane} .hint")).join("") }

// Picks a brush, and presses cells of the grid. The simulated browser can follow the keyboard.
pub fn press_with(tab: BrowserTab, brush: Str, cells: [Str]) {
  tab.press_in(brush, "enter")
  for cell in cells { tab.press_in(cell, "enter") }
}

pub fn shows_ban(tab: BrowserTab, cell: Str) -> Bool {
  tab.is_visible(css(".cell[aria-label='{cell}'] .ban-sign"))
}

pub fn flicks(tab: BrowserTab) -> List<Text> { named_marks(tab, ".flick", "#flicks .row-label") }
pub fn strays(tab: BrowserTab) -> List<Text> { named_marks(tab, ".miss-stray", ".miss-stray") }
pub fn bans(tab: BrowserTab) -> List<Text> { named_marks(tab, ".miss-banned", ".miss-banned") }

// The label and the step of each mark, in a loop of 8 steps.
fn named_marks(tab: BrowserTab, marks: Str, labels: Str) -> List<Text> {
  steps = steps_of(tab, marks, steps: 8)
  names = tab.texts(css(labels))
  List.filled_by(names.size, at => "{names[at]} at step {steps[at]}")
}

// It has 30 notes in 32 steps.
pub const ode_to_joy =
  "/#1:0,7:-1,8:-2,9:-2,16:0/2,2,3,4,4,3,2,1,0,0,1,2,2,1,1,.,2,2,3,4,4,3,2,1,0,0,1,2,1,0,0,."
    + "/major/130/every_note/any"

// The piece that's on the grid, as the address of its link.
pub fn link_of(tab: BrowserTab) -> Text {
  tab.press_in("Copy a link", "enter")
  link = tab.copied() else panic("nothing was copied")
  "/#{link.cut('#').1 else panic("the link has no piece")}"
}
