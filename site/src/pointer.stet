// What the pointer does on the map.
import shading { Vec2, vec2 }
import extra/gestures
import ./camera
import ./picking
import ./world

var pointers = gestures.Pointers.new()

fn on_map(event: PointerEvent) -> Vec2 { camera.viewport.to_map(vec2(F32(event.x), F32(event.y))) }

pub fn press(event: PointerEvent) {
  if event.button == 0 { @pointers.press(event) }
}

pub fn move(event: PointerEvent) {
  if @pointers.move(event) is some(motion) { camera.follow(motion) }
}

pub fn lift(event: PointerEvent) {
  if @pointers.lift(event) { tap(on_map(event)) }
}

pub fn cancel(event: PointerEvent) { @pointers.cancel(event) }

pub fn turn_wheel(event: PointerEvent) {
  event.prevent_default()
  camera.follow(gestures.wheel(event, always_zooms: true))
}

fn tap(point: Vec2) {
  if picking.stop_at(world.drawn, point) is some(stop) { camera.fly_to(stop.site.center) }
}
