// What the pointer does on the map.
import shading { Vec2, vec2 }
import extra/gestures
import ./camera
import ./companion
import ./editor
import ./picking
import ./rules/plan { WayId }

// A way or a rider is in reach from this many pixels away, or from anywhere on it if it's larger.
const reach_pixels: F32 = 13
const way_reach: F32 = 5
const rider_reach: F32 = 1.4

// A click may be meant for a rider once the view is close, or has this many pixels to the pace.
// From farther off, it's meant for the platform.
const rider_picking_scale: F32 = 2

// A line that's being drawn takes in any place that the pointer comes this near.
const place_reach: F32 = 48
const ring_reach: F32 = 20

// A held way is `offset` along its platform from the pointer. A pen came down when its line had
// `places_before`.
pub type Hold = way(id: WayId, offset: F32) | pen(places_before: Int)

// One pointer at a time can hold something, and then no other counts. Otherwise, pointers pan and
// zoom. Either way, one that's lifted without going anywhere is a tap.
pub data Grip { pointer: Int, hold: Hold }

pub var grip: Grip? = none
pub var pen: Vec2? = none
var pointers = gestures.Pointers.new()

pub fn press(event: PointerEvent) {
  if event.button != 0 or @grip is not none { return }
  if @pointers.count() == 0 and grab(on_map(event)) is some(hold) {
    @grip = Grip { pointer: event.id, hold }
  }

  @pointers.press(event)
}

pub fn move(event: PointerEvent) {
  if @pointers.move(event) is some(motion) {
    if @grip is some(held) { pull(held.hold, on_map(event)) } else { camera.pan_and_zoom(motion) }
  } else if @pointers.count() == 0 {
    editor.point_out(way_at(on_map(event)))
    @pen = on_map(event)
  }
}

pub fn lift(event: PointerEvent) {
  let_go(event)
  if @pointers.lift(event) { tap(on_map(event)) }
}

// A pointer that's interrupted lets go of what it held, but is never a tap.
pub fn cancel(event: PointerEvent) {
  let_go(event)
  @pointers.cancel(event)
}

pub fn leave() {
  if @grip is not none { return }
  editor.point_out(none)
  @pen = none
}

pub fn turn_wheel(event: PointerEvent) {
  event.prevent_default()
  camera.pan_and_zoom(gestures.wheel(event, always_zooms: true))
}

fn grab(point: Vec2) -> Hold? {
  editor.point_out(way_at(point))
  if editor.focus is some(id) {
    return :way(id, F32((try editor.drawn.way(id)).at) - (try along(id, point)))
  }

  // The ring of a place with no station begins a line by itself.
  is_on_ring = picking.place_at(point, ring_reach) is some(it) and not editor.drawn.serves(it)
  if editor.draft is none and is_on_ring { editor.begin_draft() }
  if editor.draft is none or picking.place_at(point, place_reach) is none { return none }
  hold = Hold.pen(places_drawn())
  pull(hold, point)
  hold
}

fn pull(hold: Hold, point: Vec2) {
  match hold {
    :way(id, offset) => if along(id, point) is some(x) {
      editor.drag(id, (x + offset).round().to_int_clamped())
    }
    :pen(_) => {
      @pen = point
      if picking.place_at(point, place_reach) is some(place) { editor.visit(place) }
    }
  }
}

fn let_go(event: PointerEvent) {
  if @grip?.pointer != event.id { return }
  editor.drop()

  // A stroke opens its line. A click only adds one place, and there may be more to come.
  if @grip.take()?.hold is some(:pen(before)) and places_drawn() >= before + 2 {
    editor.open_draft()
  }
}

fn tap(point: Vec2) {
  if editor.draft is not none { return }
  picks_riders = camera.viewport.is_close() or camera.viewport.scale() >= rider_picking_scale
  if picks_riders and companion.follow_nearest(point, reach(rider_reach)) { return }
  if picking.stop_at(editor.drawn, point) is some(stop) {
    editor.show_line(stop.line)
    camera.fly_to(stop.site.center)
  }
}

fn on_map(event: PointerEvent) -> Vec2 { camera.viewport.to_map(vec2(F32(event.x), F32(event.y))) }

fn way_at(point: Vec2) -> WayId? {
  if editor.draft is not none { return none }
  picking.way_at(editor.drawn, point, reach(way_reach))
}

fn reach(least: F32) -> F32 { max(reach_pixels / camera.viewport.scale(), least) }

// How far a point is along a way's platform.
fn along(way: WayId, point: Vec2) -> F32? {
  (try editor.drawn.stop(way.line, way.place)).site.from_map(point).x
}

fn places_drawn() -> Int { editor.draft?.places.size else 0 }
