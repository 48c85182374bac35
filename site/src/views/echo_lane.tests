import test_tabs { BoundingBox, BrowserTab, css, open_tab, role, wait }
import ../reading { mary }

with test_tabs

const widths = [1280, 390]

// A shape's box leaves out its outline, which reaches this far beyond it.
const outline = 0.75

fn with_outline(box: BoundingBox) -> BoundingBox {
  BoundingBox {
    x: box.x - outline,
    y: box.y - outline,
    width: box.width + 2.0 * outline,
    height: box.height + 2.0 * outline,
  }
}

fn columns(tab: BrowserTab) -> List<BoundingBox> {
  tab.bounding_boxes(css("#echoes .backdrop > div"))
}

fn is_inside(box: BoundingBox, column: BoundingBox) -> Bool {
  column.x <= box.x
    and box.x + box.width <= column.x + column.width
    and column.y <= box.y
    and box.y + box.height <= column.y + column.height
}

// Each has a step, and the flick and the delay of an echo that sounds E4 there.
const marys_echoes = [
  (12, "Flick 2 (E4 at step 3) + Repeat 2 (9 steps late, same pitch) = E4 at step 12"),
  (12, "Flick 6 (E4 at step 8) + Repeat 1 (4 steps late, same pitch) = E4 at step 12"),
  (12, "Flick 8 (E4 at step 11) + Release (1 step late, same pitch) = E4 at step 12"),
  (13, "Flick 3 (E4 at step 4) + Repeat 2 (9 steps late, same pitch) = E4 at step 13"),
  (13, "Flick 9 (E4 at step 12) + Release (1 step late, same pitch) = E4 at step 13"),
]

test "echoes that share a note keep to its column, and each can be traced in every way" {
  set_time_limit(120s)
  tab = open_tab(mary)
  tab.resize(widths[each(0..widths.size)], 800)
  for (step, story) in marys_echoes {
    echo = ".echo[data-tip='{story}']"
    expect is_inside(with_outline(tab.bounding_box(css("{echo} circle"))), columns(tab)[step - 1])

    tab.hover(css(echo))
    wait(1s)
    expect tab.texts(role(:tooltip)) == [story]

    tab.tap(css(echo))
    expect tab.texts(css(".toast")).any(text => text.contains(story))
    wait(6s)
  }

  // The arrows take the flicks in order, so these are among the first nine flicks' echoes.
  var told = Set<Text>()
  tab.focus("Each echo")
  for _ in 0..9 * 4 {
    tab.press("right")
    wait(200ms)
    for tip in tab.texts(role(:tooltip)) { told.add(tip) }
  }

  expect marys_echoes.all(((_, story)) => told.has(story))
}
