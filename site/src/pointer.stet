// What the pointer does on the map.
import shading { Vec2, vec2 }
import extra/gestures
import ./camera
import ./editor
import ./picking
import ./rules/plan { WayId }

// A way can be grabbed from this many pixels away, and from anywhere on it when it's larger.
const reach_pixels: F32 = 13
const least_reach: F32 = 5

// `offset` is how far along its platform the way is from the pointer that's holding it.
pub data Grip { way: WayId, pointer: Int, offset: F32 }

pub var grip: Grip? = none
var pointers = gestures.Pointers.new()

fn on_map(event: PointerEvent) -> Vec2 { camera.viewport.to_map(vec2(F32(event.x), F32(event.y))) }

fn way_under(event: PointerEvent) -> WayId? {
  picking.way_at(
    editor.drawn,
    on_map(event),
    max(reach_pixels / camera.viewport.scale(), least_reach),
  )
}

// How far the pointer is along a way's platform.
fn along(way: WayId, event: PointerEvent) -> F32? {
  (try editor.drawn.stop(way.line, way.place)).site.from_map(on_map(event)).x
}

fn grab(event: PointerEvent) -> Grip? {
  way = try way_under(event)
  offset = F32((try editor.drawn.way(way)).at) - (try along(way, event))
  Grip { way, pointer: event.id, offset }
}

pub fn press(event: PointerEvent) {
  if event.button != 0 or @grip is not none { return }
  if @pointers.count() == 0 { @grip = grab(event) }
  editor.point_out(@grip?.way)
  if @grip is none { @pointers.press(event) }
}

pub fn move(event: PointerEvent) {
  if @grip is some(held) {
    if held.pointer == event.id and along(held.way, event) is some(x) {
      editor.drag(held.way, (x + held.offset).round().to_int_clamped())
    }
  } else if @pointers.move(event) is some(motion) {
    camera.follow(motion)
  } else if @pointers.count() == 0 {
    editor.point_out(way_under(event))
  }
}

pub fn lift(event: PointerEvent) {
  let_go(event)
  if @pointers.lift(event) { tap(on_map(event)) }
}

pub fn cancel(event: PointerEvent) {
  let_go(event)
  @pointers.cancel(event)
}

pub fn leave() {
  if @grip is none { editor.point_out(none) }
}

fn let_go(event: PointerEvent) {
  if @grip?.pointer != event.id { return }
  @grip = none
  editor.drop()
}

pub fn turn_wheel(event: PointerEvent) {
  event.prevent_default()
  camera.follow(gestures.wheel(event, always_zooms: true))
}

fn tap(point: Vec2) {
  if picking.stop_at(editor.drawn, point) is some(stop) {
    editor.show_line(stop.line)
    camera.fly_to(stop.site.center)
  }
}
