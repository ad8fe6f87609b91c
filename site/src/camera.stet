// Where the page is looking, and where it's gliding to.
import browser
import shading { Vec2, exp, vec2 }
import extra/gestures { Motion }
import ./viewport { Viewport }

// A glide covers all but 1/e of what's left in this time.
const glide_seconds: F32 = 0.16

pub var viewport = Viewport { size: vec2(1, 1) }
var goal: Viewport? = none

// The camera keeps up with a followed rider until the person looks elsewhere.
var is_chasing = false

// The `clearing` is the part of the canvas that the controls leave free.
pub fn fit(canvas: HTMLCanvasElement, clearing: HTMLElement) {
  size = vec2(F32(canvas.client_width), F32(canvas.client_height))
  above = F32(clearing.offset_top)
  fitted = Viewport {
    ..@viewport,
    size,
    above,
    below: size.y - above - F32(clearing.offset_height),
  }

  if @viewport != fitted { @viewport = fitted }
}

pub fn advance(seconds: F64) {
  target = @goal else return
  @viewport.approach(target, 1 - exp(-F32(seconds) / glide_seconds))
  if (@viewport.center - target.center).length() + (@viewport.zoom - target.zoom).abs() < 0.01 {
    (@viewport.center, @viewport.zoom, @goal) = (target.center, target.zoom, none)
  }
}

pub fn pan_and_zoom(motion: Motion) {
  (@goal, @is_chasing) = (none, false)
  @viewport.pan_and_zoom(motion)
}

pub fn fly_to(point: Vec2) { (@goal, @is_chasing) = (@viewport.close_up(point), false) }

pub fn show_all() { (@goal, @is_chasing) = (@viewport.whole_map(), false) }

pub fn begin_chase(point: Vec2) { (@goal, @is_chasing) = (@viewport.close_up(point), true) }

pub fn chase(point: Vec2) {
  if not @is_chasing { return }
  last = @goal else @viewport
  @goal = Viewport { ..last, center: point }
  @viewport.keep_up(last.center, point)
}

pub fn zoom_by(scale: F64) {
  var zoomed = @goal else @viewport
  zoomed.pan_and_zoom(Motion { x: F64(zoomed.middle().x), y: F64(zoomed.middle().y), scale })
  (@goal, @is_chasing) = (zoomed, @is_chasing and zoomed.zoom > 1)
}
