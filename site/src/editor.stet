// The plan that a person is changing, with its history. The running subway takes up each change.
import extra/undo
import ./rules/city { LineId, Place }
import ./rules/draft { Draft }
import ./rules/opening
import ./rules/plan { Plan, WayId }
import ./rules/stop { End }
import ./world

pub var drawn = opening.layout()
var history = undo.History<Plan>.new(max_steps: 200)

// The panel shows the line that was last chosen or touched, for as long as it's open.
var chosen_line = LineId.red

pub live shown_line: LineId? = if @drawn.has_line(@chosen_line) {
  @chosen_line
} else {
  @drawn.lines().first()
}

// The staircase or passage that a person is pointing at or moving.
pub var focus: WayId? = none

pub var draft: Draft? = none

// The plan as it was when the current drag began, so that the whole drag is one step to undo.
var before_drag: Plan? = none

// The plan that's drawn, but for a drag that's still going on.
pub live dropped = @before_drag else @drawn

pub live is_untouched = @before_drag is none and not @history.can_undo() and not @history.can_redo()

// The history waits while a line is being drawn, since a change to the plan would end its draft.
pub live can_undo = @draft is none and @history.can_undo()
pub live can_redo = @draft is none and @history.can_redo()

pub fn point_out(way: WayId?) {
  if @focus != way { @focus = way }
}

// Another line's sliders take the place of these, and one that's removed doesn't hear its drop.
pub fn show_line(line: LineId) {
  if line != @shown_line { drop() }
  @chosen_line = line
}

pub fn drag(way: WayId, to: Int) {
  @chosen_line = way.line
  point_out(way)
  var moved = @drawn
  moved.move_way(way, to)
  if moved == @drawn { return }
  if @before_drag is none { @before_drag = @drawn }
  @drawn = moved
  settle()
}

pub fn nudge(way: WayId, toward: End) {
  to = @drawn.stop(way.line, way.place)?.next_room(way.index, toward) else return
  drag(way, to)
}

pub fn drop() {
  if @before_drag.take() is some(before) and before != @drawn { @history.record(before) }
}

pub fn toggle_second_staircase(line: LineId, place: Place) {
  var changed = @drawn
  changed.add_staircase(line, place)
  if changed == @drawn { changed.remove_staircase(line, place) }
  adopt(changed)
}

pub fn flip_cars(line: LineId) {
  var changed = @drawn
  changed.flip_cars(line)
  adopt(changed)
}

pub fn close_line(line: LineId) {
  var changed = @drawn
  changed.close_line(line)
  adopt(changed)
}

// The draft takes the sliders' place, and one that's removed doesn't hear its drop.
pub fn begin_draft() {
  drop()
  if @draft is none { (@draft, @focus) = (Draft.on(@drawn), none) }
}

pub fn visit(place: Place) {
  if edit @draft is some(it) { it.visit(@drawn, place) }
}

pub fn open_draft() {
  finished = @draft.take() else return
  var changed = @drawn
  @chosen_line = changed.open_line(finished.places) catch _ { panic("the draft was surveyed") }
  adopt(changed)
}

pub fn cancel_draft() { @draft = none }

fn adopt(take changed: Plan) {
  drop()
  @history.record(replace(edit @drawn, changed))
  settle()
}

pub fn undo_change() {
  drop()
  if @can_undo and @history.undo(edit @drawn) { settle_after_history() }
}

pub fn redo_change() {
  drop()
  if @can_redo and @history.redo(edit @drawn) { settle_after_history() }
}

// The way that was pointed out may have gone, and a slider that's removed hears no blur.
fn settle_after_history() {
  point_out(none)
  settle()
}

// A draft was surveyed for the plan as it was, so any change ends it.
fn settle() {
  @draft = none
  world.take_up(@drawn)
}
