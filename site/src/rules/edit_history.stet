// The plan that's drawn, and the steps that Undo and Redo go through.
import extra/undo
import ./plan { Plan, WayId }

const most_steps = 200

// A drag changes the plan many times, and becomes one step when it ends. Until then, `before_drag`
// has the plan as it was when the drag began.
pub type EditHistory {
  pub readonly drawn: Plan,
  pub readonly before_drag: Plan? = none,
  steps: undo.History<Plan>,
}
  // Any other change ends a drag, so the code that makes one needn't.
  claim every method except [drag] { @before_drag is none }

pub fn EditHistory.new(take drawn: Plan) -> EditHistory {
  EditHistory { drawn, steps: undo.History<Plan>.new(max_steps: most_steps) }
}

pub fn EditHistory.can_undo(self) -> Bool { @steps.can_undo() }

pub fn EditHistory.can_redo(self) -> Bool { @steps.can_redo() }

pub fn EditHistory.is_empty(self) -> Bool {
  @before_drag is none and not @can_undo() and not @can_redo()
}

// Begins a drag or goes on with one, and returns whether the way moved.
pub fn EditHistory.drag(edit self, way: WayId, to: Int) -> ignorable Bool {
  var moved = @drawn
  moved.move_way(way, to)
  if moved == @drawn { return false }
  if @before_drag is none { @before_drag = @drawn }
  @drawn = moved
  true
}

// A drag that ends where it began is no step.
pub fn EditHistory.end_drag(edit self) {
  if @before_drag.take() is some(before) and before != @drawn { @steps.record(before) }
}

// Makes any change but a drag, as one step.
pub fn EditHistory.adopt(edit self, take changed: Plan) {
  @end_drag()
  @steps.record(replace(edit @drawn, changed))
}

// Returns whether there was a step to undo.
pub fn EditHistory.undo(edit self) -> ignorable Bool {
  @end_drag()
  @steps.undo(edit @drawn)
}

// Returns whether there was a step to redo.
pub fn EditHistory.redo(edit self) -> ignorable Bool {
  @end_drag()
  @steps.redo(edit @drawn)
}
