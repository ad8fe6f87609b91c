// The wear on the platforms. Each mark is a ray from where a rider came in, and a petal that opens
// from their door. Hundreds of them add up to fans.
import gpu
import graphics { Frame, Texture }
import shading { Camera2d, Quad, Rgb, Vec2, exp, gray, mix, rgb, saturate, smoothstep, transparent }
import ../rules/subway { Subway }
import ./shapes { outline, segment }

const petal_radius: F32 = 1.9
const ray_width: F32 = 0.3

data Trace { from: Vec2, spot: Vec2, sill: Vec2, strength: F32 }

// A picture the size of the frame, whose red channel says how worn the floor is at each pixel.
pub fn render(edit frame: Frame, subway: Subway, camera: Camera2d, grain: F32) -> Texture {
  all = gpu.Buffer.of(traces(subway))
  frame.render_to_texture(
    frame.width,
    frame.height,
    transparent,
    format: :r16_float,
    (edit pass) => {
      pass.camera = camera
      pass.draw_quads(
        all,
        :sum,
        trace => Quad.stroke(trace.from, trace.spot, ray_width + grain),
        (pixel, trace) => {
          gray(trace.ray_at(pixel.position_2d(), pixel.uv.x, grain)).opaque()
        },
      )
      pass.draw_quads(
        all,
        :sum,
        trace => Quad.stroke(trace.sill, trace.spot, petal_radius),
        (pixel, trace) => { gray(trace.petal_at(pixel.position_2d(), grain)).opaque() },
      )
    },
  )
}

fn traces(subway: Subway) -> List<Trace> {
  var all = List<Trace>()
  for line in subway.lines {
    for index, platform in line.platforms {
      site = line.stops[index].site
      for mark in platform.wear.marks {
        (from, spot, sill) =
          (site.to_map(mark.from), site.to_map(mark.spot), site.to_map(mark.sill))
        all.push(Trace { from, spot, sill, strength: platform.wear.strength(mark) })
      }
    }
  }

  all
}

// The rays all meet at the stairs, so each begins faintly.
fn Trace.ray_at(self, at: Vec2, progress: F32, grain: F32) -> F32 {
  outline(segment(at, @from, @spot), ray_width, grain) * mix(0.06, 0.26, progress) * @strength
}

fn Trace.petal_at(self, at: Vec2, grain: F32) -> F32 {
  reach = saturate((at - @sill).length() / max((@spot - @sill).length(), 0.1))
  rib = outline(segment(at, @sill, @spot), 0.45, grain) * reach
  (rib * 0.4 + smoothstep(petal_radius, 0, (at - @spot).length()) * 0.22) * @strength
}

// A floor wears through copper to gold, and at last almost to white.
pub fn light(wear: F32) -> Rgb {
  rgb(1, 0.78, 0.45) * (rgb(1, 1, 1) - rgb(1.9, 0.85, 0.14).map(rate => exp(-wear * rate)))
}
