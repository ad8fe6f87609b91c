// Staircases, and the passages between platforms. These are what a person drags.
import gpu
import graphics { RenderPass }
import shading { Quad, Rgb, Rgba, Vec2, abs, fract, smoothstep, step, transparent, vec2 }
import ../rules/plan { Plan }
import ../rules/site { Site, platform_edge }
import ../rules/stop { Stop, Way }
import ./focus { Focus }
import ./palette
import ./shapes { inside, outline, paint, quad_on, rounded_box, segment }

const passage_radius: F32 = 2.7
const stairs_half_size = vec2(3.7, 2.8)
const mouth_radius: F32 = 3.3
const halo_reach: F32 = 14

// Each end has the color of the line that it leads to.
data Passage { from: Vec2, to: Vec2, from_color: Rgb, to_color: Rgb }

// The way that's in focus has a halo. Its echo marks the same spot on the line's other platforms,
// which is where to stand so as to step out right by it.
type Look = staircase | mouth | halo | echo
data Handle { site: Site, color: Rgb, look: Look }

pub fn draw_passages(edit pass: RenderPass, plan: Plan, grain: F32) {
  var passages = List<Passage>()
  for stop in plan.stops {
    for way in stop.ways {
      :line(other) = way.leads_to else continue
      if Int(other) < Int(stop.line) { continue }
      (from, to) = plan.passage(stop.place, stop.line, other) else panic("a passage has two ends")
      passages.push(Passage {
        from,
        to,
        from_color: palette.of_line(other),
        to_color: palette.of_line(stop.line),
      })
    }
  }

  pass.draw_quads(
    gpu.Buffer.of(passages),
    :premultiplied,
    passage => Quad.stroke(passage.from, passage.to, passage_radius + 1 + grain),
    (pixel, passage) => {
      distance = segment(pixel.position_2d(), passage.from, passage.to) - passage_radius
      color = passage.from_color.mix(passage.to_color, pixel.uv.x)
      glass = paint(transparent, palette.shadow.mix(color, 0.1), inside(distance, grain) * 0.6)
      paint(glass, color, outline(distance, 0.45, grain) * 0.8)
    },
  )
}

pub fn draw_handles(edit pass: RenderPass, plan: Plan, focus: Focus?, grain: F32) {
  pass.draw_quads(
    gpu.Buffer.of(handles(plan, focus)),
    :premultiplied,
    handle => quad_on(handle.site, vec2(halo_reach, halo_reach)),
    (pixel, handle) => {
      handle.color_at(handle.site.from_center(pixel.position_2d()), grain)
    },
  )
}

fn handles(plan: Plan, focus: Focus?) -> List<Handle> {
  var all = List<Handle>()
  for stop in plan.stops {
    if focus is some(it) and it.stop.line == stop.line {
      all.push(handle(stop, it.way, if it.stop.place == stop.place { :halo } else { :echo }))
    }

    for way in stop.ways {
      all.push(handle(stop, way, if way.leads_to == :street { :staircase } else { :mouth }))
    }
  }

  all
}

fn handle(stop: Stop, way: Way, look: Look) -> Handle {
  color = palette.of_outlet(way.leads_to)
  Handle { site: Site { ..stop.site, center: stop.position_of(way) }, color, look }
}

fn Handle.color_at(self, at: Vec2, grain: F32) -> Rgba {
  match @look {
    :staircase => staircase(at, @color, grain)
    :mouth => mouth(at, @color, grain)
    :halo => (@color * smoothstep(halo_reach, 2, at.length()).powi(2)).with_alpha(0)
    :echo => {
      dashes = inside(abs(at.y) - platform_edge, grain) * step(0.35, fract(at.y / 2.4 + 0.7))
      paint(transparent, @color, outline(at.x, 0.9, grain) * dashes)
    }
  }
}

// The steps get brighter as they climb toward the street.
fn staircase(at: Vec2, color: Rgb, grain: F32) -> Rgba {
  distance = rounded_box(at, stairs_half_size, 0.7)
  riser = outline(abs(fract(at.x / 1.5) - 0.5) * 1.5, 0.5, grain)
  steps = color * (0.45 + 0.55 * smoothstep(-4, 3, at.x)) * (1 - 0.85 * riser)
  well = paint(transparent, palette.shadow, inside(distance - 0.9, grain))
  paint(paint(well, steps, inside(distance, grain)), color, outline(distance, 0.5, grain))
}

fn mouth(at: Vec2, color: Rgb, grain: F32) -> Rgba {
  distance = at.length() - mouth_radius
  well = paint(transparent, palette.shadow, inside(distance - 0.9, grain))
  paint(well, color, max(inside(distance + 2, grain), outline(distance + 0.4, 1, grain)))
}
