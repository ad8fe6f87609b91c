// The rings that mark places for a new line to call at, and the line as it's being drawn.
import gpu
import graphics { RenderPass }
import math { tau }
import shading { Quad, Rgb, Vec2, fract, srgb, step, transparent, vec2 }
import ../rules/city { Place }
import ../rules/draft { Draft }
import ../rules/plan { Plan }
import ../rules/sizes { platform_length }
import ../rules/site { platform_edge }
import ../rules/track { Track }
import ./palette
import ./shapes { inside, outline, paint }
import ./tracks { Stroke }

const ring_radius: F32 = 13
const unserved = srgb(0x7585a8)

data Ring { center: Vec2, color: Rgb, is_chosen: Bool }

// `pen` is where the pointer is, while it's drawing.
pub fn draw(edit pass: RenderPass, plan: Plan, draft: Draft?, pen: Vec2?, grain: F32) {
  if draft is some(it) {
    pass.fill_with_alpha(:alpha, _ => palette.ground.with_alpha(0.6))
    tracks.draw(edit pass, gpu.Buffer.of(strokes(it, pen)), grain)
  }

  pass.draw_quads(
    gpu.Buffer.of(rings(plan, draft)),
    :premultiplied,
    ring => Quad.square(ring.center, ring_radius + 1 + grain),
    (pixel, ring) => {
      at = pixel.position_2d() - ring.center
      dashes = if ring.is_chosen { 1 } else { step(0.35, fract(at.y.atan2(at.x) / tau * 12)) }
      disc = paint(transparent, palette.shadow, inside(at.length() - ring_radius, grain) * 0.6)
      rim = outline(at.length() - ring_radius, 1.4, grain) * dashes
      paint(
        disc,
        ring.color,
        max(rim, inside(at.length() - if ring.is_chosen { 7 } else { 2.5 }, grain)),
      )
    },
  )
}

// Every place has a ring while a line is being drawn. At other times, only those with no station
// do.
fn rings(plan: Plan, draft: Draft?) -> List<Ring> {
  Place.all.filter(place => draft is not none or not plan.serves(place)).map(place => Ring {
    center: place.center(),
    color: if draft is some(it) { palette.of_line(it.line) } else { unserved },
    is_chosen: draft is some(it) and it.places.has(place),
  })
}

fn strokes(draft: Draft, pen: Vec2?) -> List<Stroke> {
  color = palette.of_line(draft.line)
  sites = draft.stops.map(stop => stop.site)
  var all = if sites.size >= 2 { tracks.strokes(Track.through(sites), color * 2) } else { [] }
  for site in sites {
    (from, to) = (vec2(platform_edge, 0), vec2(platform_length - platform_edge, 0))
    all.push(Stroke {
      from: site.to_map(from),
      to: site.to_map(to),
      radius: platform_edge,
      color: color * 0.2,
    })
  }

  if draft.places.last() is some(end) and pen is some(to) {
    all.push(Stroke { from: end.center(), to, radius: 1, color })
  }

  all
}
