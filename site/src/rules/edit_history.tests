import ./opening

const stairs = WayId { line: :red, place: :millfield, index: 0 }

// The stairs at Millfield have been dragged from 38 to 60, and not let go.
fn in_a_drag() -> EditHistory {
  var history = EditHistory(opening.layout())
  for at in [50, 60] { expect history.drag(stairs, at) }
  history
}

test "a drag is one step, and only once it has ended" {
  var history = in_a_drag()
  expect not history.can_undo() and not history.is_empty()
  history.end_drag()
  expect history.undo() and history.drawn == opening.layout() and not history.can_undo()
}

test "a change in the middle of a drag is a step of its own, after the drag's" {
  var history = in_a_drag()
  history.adopt(Plan())
  expect history.undo() and history.drawn.way(stairs)?.at == 60
  expect history.undo() and history.drawn == opening.layout()
}

test "Undo in the middle of a drag takes back all of it, and Redo has nothing to bring back" {
  var undone = in_a_drag(), redone = in_a_drag()
  expect undone.undo() and undone.drawn == opening.layout()
  expect not redone.redo() and redone.can_undo() and redone.drawn.way(stairs)?.at == 60
}
