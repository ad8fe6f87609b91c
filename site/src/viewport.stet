// The part of the map that the canvas shows.
import shading { Camera2d, Vec2 }
import ./rules/city { map_center, map_size }

// `size` is the canvas's, in CSS pixels. At a `zoom` of 1.0 the whole map just fits.
pub data Viewport { size: Vec2, center: Vec2 = map_center, zoom: F32 = 1 }

// How many pixels there are to a pace.
pub fn Viewport.scale(self) -> F32 {
  max(min(@size.x / map_size.x, @size.y / map_size.y), 0.01) * @zoom
}

pub fn Viewport.to_screen(self, on_map: Vec2) -> Vec2 { (on_map - @center) * @scale() + @size / 2 }

pub fn Viewport.to_map(self, on_screen: Vec2) -> Vec2 {
  (on_screen - @size / 2) / @scale() + @center
}

pub fn Viewport.camera(self) -> Camera2d {
  Camera2d { top_left: @to_map(Vec2.zero()), size: @size / @scale() }
}
