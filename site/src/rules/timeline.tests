import ./examples { examples }

const first = examples[0].piece
const second = examples[1].piece

test "an edit keeps both identities, and opening a piece changes both" {
  var timeline = Timeline(7, first)
  expect timeline.revise(second)
  expect timeline.now.value == Version { piece: second, id: 7, opening: 0 }
  expect timeline.open(8, first)
  expect timeline.now.value == Version { piece: first, id: 8, opening: 1 }
  expect timeline.undo()
  expect timeline.now.value == Version { piece: second, id: 7, opening: 0 }
}

test "a piece that matches the grid gives it its id, and leaves Undo and Redo alone" {
  var timeline = Timeline(7, first)
  expect timeline.revise(second) and timeline.undo()
  expect not timeline.revise(first) and not timeline.open(8, first)
  expect timeline.now.value == Version { piece: first, id: 8, opening: 0 }
  expect not timeline.can_undo() and timeline.can_redo()
}

test "another version of the same entry is another opening" {
  var timeline = Timeline(7, first)
  expect timeline.open(7, second)
  expect timeline.now.value == Version { piece: second, id: 7, opening: 1 }
}
