// The tracks. From afar each is a colored line on a dark bed, and close up it has rails and ties.
import gpu
import graphics { RenderPass }
import shading { Quad, Rgb, Rgba, Vec2, abs, fract, mix, smoothstep }
import ../rules/track { Track }
import ./palette
import ./shapes { inside, outline, segment }

const bed_radius: F32 = 5.6
const rail_offset: F32 = 1.9
const tie_spacing: F32 = 2.4

// A straight piece, which starts `distance` along its track.
pub data Piece { from: Vec2, to: Vec2, distance: F32, color: Rgb }

pub fn draw(edit pass: RenderPass, track: Track, color: Rgb, grain: F32) {
  pieces = gpu.Buffer.of(List.filled_by(track.points.size - 1, k => {
    Piece { from: track.points[k], to: track.points[k + 1], distance: track.distances[k], color }
  }))

  pass.draw_quads(
    pieces,
    :alpha,
    piece => Quad.stroke(piece.from, piece.to, bed_radius + grain),
    (pixel, piece) => {
      from_bed = segment(pixel.position_2d(), piece.from, piece.to) - bed_radius
      palette.shadow.mix(piece.color, 0.008).with_alpha(inside(from_bed, grain))
    },
  )

  pass.draw_quads(
    pieces,
    :alpha,
    piece => piece.quad(grain),
    (pixel, piece) => piece.color_at(pixel.position_2d(), grain),
  )
}

// Pieces overlap a little, so that the outer rail has no gaps on a curve.
fn Piece.quad(self, grain: F32) -> Quad {
  along = (@to - @from).normalize_or_zero()
  Quad {
    center: @from.mix(@to, 0.5),
    across: (@to - @from) / 2 + along * 0.2,
    down: along.perpendicular() * (3.2 + grain),
  }
}

fn Piece.color_at(self, at: Vec2, grain: F32) -> Rgba {
  along = (@to - @from).normalize_or_zero()
  aside = abs(along.cross(at - @from))
  closeness = smoothstep(0.55, 0.3, grain)
  rails = inside(abs(aside - rail_offset * closeness) - mix(0.95, 0.26, closeness), grain)
  from_tie = (fract((@distance + along.dot(at - @from)) / tie_spacing) - 0.5) * tie_spacing
  ties = outline(from_tie, 0.8, grain) * inside(aside - 3, grain) * closeness
  (@color * mix(0.06, 0.6, rails)).with_alpha(max(rails, ties))
}
