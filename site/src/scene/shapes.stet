// Distances to simple shapes, which are negative inside them, and ways to paint by those.
import shading { Quad, Rgb, Rgba, Vec2, saturate }
import ../rules/site { Site }

pub fn rounded_box(at: Vec2, half_size: Vec2, radius: F32) -> F32 {
  corner = at.abs() - half_size + radius
  corner.max(Vec2.zero()).length() + min(max(corner.x, corner.y), 0) - radius
}

pub fn segment(at: Vec2, from: Vec2, to: Vec2) -> F32 {
  along = saturate((at - from).dot(to - from) / max((to - from).length_squared(), 0.0001))
  (at - from.mix(to, along)).length()
}

// How much of a pixel is inside a shape. `grain` is the pixel's width, here and in every shader.
pub fn inside(distance: F32, grain: F32) -> F32 { saturate(0.5 - distance / grain) }

// How much of a pixel is on a shape's outline. One that's too thin to see gets fainter instead.
pub fn outline(distance: F32, width: F32, grain: F32) -> F32 {
  inside(distance.abs() - max(width, grain) / 2, grain) * saturate(width / grain)
}

// Paints over a premultiplied color.
pub fn paint(under: Rgba, color: Rgb, amount: F32) -> Rgba { under.mix(color.opaque(), amount) }

pub fn quad_on(site: Site, half_size: Vec2) -> Quad {
  Quad {
    center: site.center,
    across: site.axis * half_size.x,
    down: site.axis.perpendicular() * half_size.y,
  }
}
