// The tracks, each a colored rail on a dark bed.
import gpu
import graphics { RenderPass }
import shading { Quad, Rgb, Vec2 }
import ../rules/track { Track }
import ./palette
import ./shapes { inside, segment }

const bed_radius: F32 = 5.6
const rail_radius: F32 = 0.9

pub data Stroke { from: Vec2, to: Vec2, radius: F32, color: Rgb }

pub fn strokes(track: Track, color: Rgb) -> List<Stroke> {
  along(track, bed_radius, palette.shadow.mix(color, 0.012))
    + along(track, rail_radius, color * 0.5)
}

fn along(track: Track, radius: F32, color: Rgb) -> List<Stroke> {
  List.filled_by(track.points.size - 1, k => Stroke {
    from: track.points[k],
    to: track.points[k + 1],
    radius,
    color,
  })
}

pub fn draw(edit pass: RenderPass, all: gpu.Buffer<Stroke>, grain: F32) {
  pass.draw_quads(
    all,
    :alpha,
    stroke => Quad.stroke(stroke.from, stroke.to, stroke.radius + grain),
    (pixel, stroke) => {
      stroke.color.with_alpha(
        inside(segment(pixel.position_2d(), stroke.from, stroke.to) - stroke.radius, grain)
      )
    },
  )
}
