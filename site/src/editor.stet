// The plan that a person is changing, with its history. The running subway takes up each change.
import ./rules/city { LineId, Place }
import ./rules/draft { Draft }
import ./rules/edit_history { EditHistory }
import ./rules/opening
import ./rules/plan { Plan, WayId }
import ./rules/stop { End }
import ./world

var history = EditHistory(opening.layout())

pub live drawn = @history.drawn

// The plan that's drawn, but for a drag that's still going on.
pub live dropped = @history.before_drag else @drawn

pub live is_untouched = @history.is_empty()

// The panel shows the line that was last chosen or touched, for as long as it's open.
var chosen_line = LineId.red

pub live shown_line: LineId? = if @drawn.has_line(@chosen_line) {
  @chosen_line
} else {
  @drawn.lines().first()
}

// The staircase or passage that a person is pointing at or moving.
pub var focus: WayId? = none

pub var draft: Draft? = none

// The history waits while a line is being drawn, since a change to the plan would end its draft.
pub live can_undo = @draft is none and @history.can_undo()
pub live can_redo = @draft is none and @history.can_redo()

pub fn point_out(way: WayId?) {
  if @focus != way { @focus = way }
}

// ## Drags
//
// However a drag ends, the way stays where it is, and that's one step of Undo. It ends when:
// - Its slider or its pointer on the map lets go or is interrupted. Each of those calls `drop`.
// - The panel puts something in place of its sliders, since one that's removed hears no more
//   events. `show_line` and `begin_draft` do that, so they drop first.
// - The plan is changed in any other way. The history sees to that, so an edit never has to drop.

pub fn drag(way: WayId, to: Int) {
  @chosen_line = way.line
  point_out(way)
  if @history.drag(way, to) { settle() }
}

pub fn nudge(way: WayId, toward: End) {
  to = @drawn.stop(way.line, way.place)?.next_room(way.index, toward) else return
  drag(way, to)
}

pub fn drop() { @history.end_drag() }

// ## What the panel shows

pub fn show_line(line: LineId) {
  if line != @shown_line { drop() }
  @chosen_line = line
}

pub fn begin_draft() {
  drop()
  if @draft is none { (@draft, @focus) = (Draft.on(@drawn), none) }
}

pub fn visit(place: Place) {
  if edit @draft is some(it) { it.visit(@drawn, place) }
}

pub fn cancel_draft() { @draft = none }

// ## Edits

pub fn open_draft() {
  finished = @draft.take() else return
  var changed = @drawn
  @chosen_line = changed.open_line(finished.places) catch _ { panic("the draft was surveyed") }
  adopt(changed)
}

pub fn toggle_second_staircase(line: LineId, place: Place) {
  var changed = @drawn
  changed.add_staircase(line, place)
  if changed == @drawn { changed.remove_staircase(line, place) }
  adopt(changed)
}

pub fn flip_cars(line: LineId) {
  var changed = @drawn
  changed.flip_cars(line)
  adopt(changed)
}

pub fn close_line(line: LineId) {
  var changed = @drawn
  changed.close_line(line)
  adopt(changed)
}

fn adopt(take changed: Plan) {
  @history.adopt(changed)
  settle()
}

pub fn undo_change() {
  if @draft is none and @history.undo() { settle_after_history() }
}

pub fn redo_change() {
  if @draft is none and @history.redo() { settle_after_history() }
}

// The way that was pointed out may have gone, and a slider that's removed hears no blur.
fn settle_after_history() {
  point_out(none)
  settle()
}

// A draft was surveyed for the plan as it was, so any change ends it.
fn settle() {
  @draft = none
  world.take_up(@drawn)
}
