// Staircases, and the passages between platforms. These are what a person drags.
import gpu
import graphics { RenderPass }
import shading { Quad, Rgb, Rgba, Vec2, abs, fract, smoothstep, transparent, vec2 }
import ../rules/plan { Plan }
import ../rules/site { Site }
import ./palette
import ./shapes { inside, outline, paint, quad_on, rounded_box, seen_from, segment }

const passage_radius: F32 = 2.7
const stairs_half_size = vec2(3.7, 2.8)
const mouth_radius: F32 = 3.3
const halo_reach: F32 = 14

// Each end has the color of the line that it leads to.
data Passage { from: Vec2, to: Vec2, from_color: Rgb, to_color: Rgb }

data Handle { site: Site, color: Rgb, is_staircase: Bool }

pub fn draw_passages(edit pass: RenderPass, plan: Plan, grain: F32) {
  var passages = List<Passage>()
  for stop in plan.stops {
    for way in stop.ways {
      :line(other) = way.leads_to else continue
      if Int(other) < Int(stop.line) { continue }
      (from, to) = plan.passage(stop.place, stop.line, other) else panic("a passage has two ends")
      passages.push(Passage {
        from,
        to,
        from_color: palette.of_line(other),
        to_color: palette.of_line(stop.line),
      })
    }
  }

  pass.draw_quads(
    gpu.Buffer.of(passages),
    :premultiplied,
    passage => Quad.stroke(passage.from, passage.to, passage_radius + 1 + grain),
    (pixel, passage) => {
      distance = segment(pixel.position_2d(), passage.from, passage.to) - passage_radius
      color = passage.from_color.mix(passage.to_color, pixel.uv.x)
      glass = paint(transparent, palette.shadow.mix(color, 0.1), inside(distance, grain) * 0.6)
      paint(glass, color, outline(distance, 0.45, grain) * 0.8)
    },
  )
}

pub fn draw_handles(edit pass: RenderPass, plan: Plan, grain: F32) {
  var handles = List<Handle>()
  for stop in plan.stops {
    for way in stop.ways {
      site = Site { center: stop.position_of(way), axis: stop.site.axis }
      color = if way.leads_to is :line(other) { palette.of_line(other) } else { palette.staircase }
      handles.push(Handle { site, color, is_staircase: way.leads_to == :street })
    }
  }

  pass.draw_quads(
    gpu.Buffer.of(handles),
    :premultiplied,
    handle => quad_on(handle.site, vec2(halo_reach, halo_reach)),
    (pixel, handle) => {
      at = seen_from(handle.site, pixel.position_2d())
      if handle.is_staircase {
        staircase(at, handle.color, grain)
      } else {
        mouth(at, handle.color, grain)
      }
    },
  )
}

// The steps get brighter as they climb toward the street.
fn staircase(at: Vec2, color: Rgb, grain: F32) -> Rgba {
  distance = rounded_box(at, stairs_half_size, 0.7)
  riser = outline(abs(fract(at.x / 1.5) - 0.5) * 1.5, 0.5, grain)
  steps = color * (0.25 + 0.75 * smoothstep(-4, 3, at.x)) * (1 - 0.85 * riser)
  well = paint(transparent, palette.shadow, inside(distance - 0.9, grain))
  paint(paint(well, steps, inside(distance, grain)), color, outline(distance, 0.5, grain))
}

fn mouth(at: Vec2, color: Rgb, grain: F32) -> Rgba {
  distance = at.length() - mouth_radius
  well = paint(transparent, palette.shadow, inside(distance - 0.9, grain))
  paint(well, color, max(inside(distance + 2, grain), outline(distance + 0.4, 1, grain)))
}
