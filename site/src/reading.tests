// Helpers that read the page's figures and drawings back. Steps count from 1 here, as on the page.
import test_tabs { BrowserTab, css }

// The figure in each lane's heading.
pub fn figures(tab: BrowserTab) -> List<Text> { tab.texts(css(".figure")) }

// The steps at which the marks that match a selector are drawn, with one entry for each mark.
pub fn steps_of(tab: BrowserTab, selector: Str, steps: Int = 16) -> List<Int> {
  var found = List<Int>()
  for step in 1..=steps {
    middle = (F64(2 * step - 1) * 50.0 / F64(steps)).to_fixed(3)
    found.grow_by(tab.count(css("{selector}[x='{middle}%']")), step)
  }

  found
}

pub fn is_pressed(tab: BrowserTab, label: Str) -> Bool {
  tab.attribute(label, "aria-pressed") == "true"
}

// The release's delay, and then each repeat's delay and shift.
pub fn wand_settings(tab: BrowserTab) -> Text { tab.texts(css("#wand output")).join(", ") }
