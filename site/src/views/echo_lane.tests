import random
import test_tabs { BoundingBox, BrowserTab, css, open_tab, role, wait }
import ../rules/echoes { echoes_of, flicks_reaching }
import ../rules/notation
import ../rules/phrase { Note, Phrase }
import ../rules/piece { Piece }
import ../rules/wand { wand_of }
import ../tunes { mary }

with test_tabs

const widths = [1280, 390]

// A shape's box leaves out its outline, which reaches this far beyond it.
const outline = 0.75

fn with_outline(box: BoundingBox) -> BoundingBox {
  BoundingBox {
    x: box.x - outline,
    y: box.y - outline,
    width: box.width + 2.0 * outline,
    height: box.height + 2.0 * outline,
  }
}

fn columns(tab: BrowserTab) -> List<BoundingBox> {
  tab.bounding_boxes(css("#echoes .backdrop > div"))
}

fn is_inside(box: BoundingBox, column: BoundingBox) -> Bool {
  column.x <= box.x
    and box.x + box.width <= column.x + column.width
    and column.y <= box.y
    and box.y + box.height <= column.y + column.height
}

// Each has a step, and the flick and the delay of an echo that sounds E4 there.
const marys_echoes = [
  (12, "Flick 2 (E4 at step 3) + Repeat 2 (9 steps late, same pitch) = E4 at step 12"),
  (12, "Flick 6 (E4 at step 8) + Repeat 1 (4 steps late, same pitch) = E4 at step 12"),
  (12, "Flick 8 (E4 at step 11) + Release (1 step late, same pitch) = E4 at step 12"),
  (13, "Flick 3 (E4 at step 4) + Repeat 2 (9 steps late, same pitch) = E4 at step 13"),
  (13, "Flick 9 (E4 at step 12) + Release (1 step late, same pitch) = E4 at step 13"),
]

test "echoes that share a note keep to its column, and each can be traced in every way" {
  set_time_limit(120s)
  tab = open_tab(mary)
  tab.resize(widths[each(0..widths.size)], 800)

  // A scroll hides a tooltip, so the whole lane is brought into view first.
  tab.hover(css("#misses h2"))
  wait(1s)
  for (step, story) in marys_echoes {
    echo = ".echo[data-tip='{story}']"
    expect is_inside(with_outline(tab.bounding_box(css("{echo} circle"))), columns(tab)[step - 1])

    tab.hover(css(echo))
    wait(1s)
    expect tab.texts(role(:tooltip)) == [story]

    tab.tap(css(echo))
    expect tab.texts(css(".toast")).any(text => text.contains(story))
    wait(6s)
  }

  // The arrows take the flicks in order, so these are among the first nine flicks' echoes.
  var told = Set<Text>()
  tab.focus("Each echo")
  for _ in 0..9 * 4 {
    tab.press("right")
    wait(200ms)
    for tip in tab.texts(role(:tooltip)) { told.add(tip) }
  }

  expect marys_echoes.all(((_, story)) => told.has(story))
}

// Every delay of the wand lands on one note, which is as many echoes as can share one.
fn thickest_piece() -> Piece {
  wand = wand_of([(1, 0), (2, 1), (5, -2), (10, 2), (16, -1)])
  flicks = flicks_reaching(Note { step: 31, pitch: 5 }, wand, Phrase(32))
  Piece { wand, phrase: Phrase.from(32, echoes_of(flicks, wand.delays, 32).map(echo => echo.note)) }
}

// Its notes are on a few pitches next to each other, so that the echoes crowd together.
fn crowded_piece(seed: Int) -> Piece {
  var rng = random.new(u64(seed))
  steps = [32, 32, 24, 8][seed % 4]
  notes = List.filled_by(steps, _ => Note { step: rng.below(steps), pitch: rng.below(3) })
  repeats = List.filled_by(4, at => (2 + 4 * at + rng.below(3), rng.below(3) - 1))
  Piece { wand: wand_of([(1, 0)] + repeats), phrase: Phrase.from(steps, notes) }
}

fn expect_legible(tab: BrowserTab) {
  all_columns = columns(tab)
  for step, column in all_columns {
    middle = (F64(2 * step + 1) * 50.0 / F64(all_columns.size)).to_fixed(3)
    marks = "#echoes svg[x='{middle}%']"
    if tab.count(css(marks)) == 0 { continue }
    for box in tab.bounding_boxes(css("{marks} :is(circle, rect, text)")) {
      expect is_inside(with_outline(box), column)
    }
  }

  orbs = tab.bounding_boxes(css(".echo circle")).map(with_outline)
  for index, orb in orbs { expect not orbs[..index].any(other => other.overlaps(orb)) }
}

test "whatever is drawn for a note keeps to its column, and no echo touches another" {
  set_time_limit(120s)
  seed = each(0..5)
  piece = if seed == 0 { thickest_piece() } else { crowded_piece(seed) }
  tab = open_tab("/#{notation.write(piece)}")
  if seed == 0 {
    expect tab.count(css(".echo[data-tip*='= C5 at step 32']")) == 5
  }

  for width in widths {
    tab.resize(width, 800)
    expect_legible(tab)
  }
}

test "an echo's tooltip doesn't keep the pointer from the echo below it" {
  tab = open_tab(mary)
  tab.resize(1280, 1300)
  for (_, story) in marys_echoes {
    tab.hover(css(".echo[data-tip='{story}']"))
    wait(1s)
    expect tab.texts(role(:tooltip)) == [story]
  }
}
