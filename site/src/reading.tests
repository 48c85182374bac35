// Helpers that read the page's figures and drawings back. Steps count from 1 here, as on the page.
import test_tabs { BrowserTab, css }

// The figure in each lane's heading.
pub fn figures(tab: BrowserTab) -> List<Text> { tab.texts(css(".figure")) }

// The steps at which the marks that match a selector are drawn, with one entry for each mark.
pub fn steps_of(tab: BrowserTab, selector: Str, steps: Int = 16) -> List<Int> {
  var found = List<Int>()
  for step in 1..=steps {
    middle = (F64(2 * step - 1) * 50.0 / F64(steps)).to_fixed(3)
    found.grow_by(tab.count(css("{selector}[x='{middle}%']")), step)
  }

  found
}

pub fn is_pressed(tab: BrowserTab, label: Str) -> Bool {
  tab.attribute(label, "aria-pressed") == "true"
}

// The release's delay, and then each repeat's delay and shift.
pub fn wand_settings(tab: BrowserTab) -> Text { tab.texts(css("#wand output")).join(", ") }

pub fn tally(tab: BrowserTab) -> Text { tab.texts(css("#search [role='status']")).join("") }

// What a lane's heading says about it. `lane` is the lane's id.
pub fn hint(tab: BrowserTab, lane: Str) -> Text { tab.texts(css("#{lane} .hint")).join("") }

pub fn shows_ban(tab: BrowserTab, cell: Str) -> Bool {
  tab.is_visible(css(".cell[aria-label='{cell}'] .ban-sign"))
}

pub fn flicks(tab: BrowserTab) -> List<Text> { named_marks(tab, ".flick", "#flicks .row-label") }
pub fn strays(tab: BrowserTab) -> List<Text> { named_marks(tab, ".miss-stray", ".miss-stray") }
pub fn bans(tab: BrowserTab) -> List<Text> { named_marks(tab, ".miss-banned", ".miss-banned") }

// The label and the step of each mark, in a loop of 8 steps.
fn named_marks(tab: BrowserTab, marks: Str, labels: Str) -> List<Text> {
  steps = steps_of(tab, marks, steps: 8)
  names = tab.texts(css(labels))
  List.filled_by(names.size, at => "{names[at]} at step {steps[at]}")
}
