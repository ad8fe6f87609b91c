// The part of the map that the canvas shows.
import shading { Camera2d, Vec2, clamp, mix, vec2 }
import extra/gestures { Motion }
import ./rules/city { map_center, map_size }

pub const most_zoom: F32 = 12

// A close-up of a station shows at least this many paces each way.
const close_up_size = vec2(190, 170)

// Every close-up has more zoom than this, since the map is over this many times its size each way.
const close_zoom: F32 = 4

// Someone who's followed gets at most this many pixels ahead of the middle, and this share of the
// height between the controls. That keeps their ring clear of those, and of their card.
const longest_lead: F32 = 24
const longest_lead_share: F32 = 0.2

// `size` is the canvas's, in CSS pixels, and controls cover this much of it `above` and `below`. At
// a `zoom` of 1.0 the whole map just fits between them.
pub data Viewport {
  size: Vec2,
  above: F32 = 0,
  below: F32 = 0,
  center: Vec2 = map_center,
  zoom: F32 = 1,
}

// How many pixels there are to a pace.
pub fn Viewport.scale(self) -> F32 {
  max(min(@size.x / map_size.x, (@size.y - @above - @below) / map_size.y), 0.01) * @zoom
}

// Where the `center` is on the screen.
pub fn Viewport.middle(self) -> Vec2 { (@size + vec2(0, @above - @below)) / 2 }

pub fn Viewport.to_screen(self, on_map: Vec2) -> Vec2 { (on_map - @center) * @scale() + @middle() }

pub fn Viewport.to_map(self, on_screen: Vec2) -> Vec2 {
  (on_screen - @middle()) / @scale() + @center
}

pub fn Viewport.camera(self) -> Camera2d {
  Camera2d { top_left: @to_map(Vec2.zero()), size: @size / @scale() }
}

// Pans and zooms so that what was under a gesture stays under it, as far as the map's edges allow.
pub fn Viewport.pan_and_zoom(edit self, motion: Motion) {
  at = vec2(F32(motion.x), F32(motion.y))
  held = @to_map(at - vec2(F32(motion.dx), F32(motion.dy)))
  @zoom = clamp(@zoom * F32(motion.scale), 1, most_zoom)
  @center += held - @to_map(at)
  reach = map_size * (0.55 * min(@zoom * 2 - 2, 1))
  @center = @center.max(map_center - reach).min(map_center + reach)
}

pub fn Viewport.whole_map(self) -> Viewport { Viewport { ..self, center: map_center, zoom: 1 } }

pub fn Viewport.close_up(self, center: Vec2) -> Viewport {
  zoom = min(@size.x / close_up_size.x, @size.y / close_up_size.y) / @whole_map().scale()
  Viewport { ..self, center, zoom: clamp(zoom, 1, most_zoom) }
}

// This goes by the zoom, and not by pixels, so that a close-up is one on any screen, and stays one
// if the screen is turned.
pub fn Viewport.is_close(self) -> Bool { @zoom > close_zoom }

// Is pulled along by a point that has moved, if it would otherwise lead by too much. A view that
// hasn't reached the point yet only keeps from falling farther behind.
pub fn Viewport.keep_up(edit self, from: Vec2, to: Vec2) {
  lead = min(longest_lead, (@size.y - @above - @below) * longest_lead_share) / @scale()
  slack = max(lead, (from - @center).length())
  if (to - @center).length() > slack { @center = to + (@center - to).normalize_or_zero() * slack }
}

// Goes part of the way to another view. The width that's shown changes in step with the center, so
// that the map seems to zoom straight at a point.
pub fn Viewport.approach(edit self, goal: Viewport, share: F32) {
  @center = @center.mix(goal.center, share)
  @zoom = 1 / mix(1 / @zoom, 1 / goal.zoom, share)
}
