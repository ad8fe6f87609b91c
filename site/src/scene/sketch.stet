// The rings that mark places for a new line to call at, and the line as it's being drawn.
import gpu
import graphics { RenderPass }
import math { tau }
import shading { Quad, Rgb, Vec2, fract, srgb, step, transparent, vec2 }
import ../rules/city { Place }
import ../rules/draft { Draft }
import ../rules/plan { Plan }
import ../rules/sizes { platform_length }
import ../rules/site { platform_edge }
import ../rules/track { Track }
import ./palette
import ./shapes { inside, outline, paint, segment }
import ./tracks

const ring_radius: F32 = 13
const unserved = srgb(0x7585a8)

data Ring { center: Vec2, color: Rgb, is_chosen: Bool }
data Stroke { from: Vec2, to: Vec2, radius: F32, color: Rgb }

pub fn draw_draft(edit pass: RenderPass, draft: Draft, pen: Vec2?, grain: F32) {
  pass.fill_with_alpha(:alpha, _ => palette.ground.with_alpha(0.6))
  if draft.stops.size >= 2 {
    track = Track.through(draft.stops.map(stop => stop.site))
    tracks.draw(edit pass, track, palette.of_line(draft.line) * 1.6, grain)
  }

  pass.draw_quads(
    gpu.Buffer.of(strokes(draft, pen)),
    :alpha,
    it => Quad.stroke(it.from, it.to, it.radius + grain),
    (pixel, it) => {
      it.color.with_alpha(inside(segment(pixel.position_2d(), it.from, it.to) - it.radius, grain))
    },
  )
}

pub fn draw_rings(edit pass: RenderPass, plan: Plan, draft: Draft?, grain: F32) {
  pass.draw_quads(
    gpu.Buffer.of(rings(plan, draft)),
    :premultiplied,
    ring => Quad.square(ring.center, ring_radius + 1 + grain),
    (pixel, ring) => {
      at = pixel.position_2d() - ring.center
      dashes = if ring.is_chosen { 1 } else { step(0.35, fract(at.y.atan2(at.x) / tau * 12)) }
      disc = paint(transparent, palette.shadow, inside(at.length() - ring_radius, grain) * 0.6)
      rim = outline(at.length() - ring_radius, 1.4, grain) * dashes
      paint(
        disc,
        ring.color,
        max(rim, inside(at.length() - if ring.is_chosen { 7 } else { 2.5 }, grain)),
      )
    },
  )
}

// Every place has a ring while a line is being drawn. At other times, only those with no station
// do.
fn rings(plan: Plan, draft: Draft?) -> List<Ring> {
  Place.all.filter(place => draft is not none or not plan.serves(place)).map(place => Ring {
    center: place.center(),
    color: if draft is some(it) { palette.of_line(it.line) } else { unserved },
    is_chosen: draft is some(it) and it.places.has(place),
  })
}

// The platforms that the line will have, and a thread from its end to the pointer.
fn strokes(draft: Draft, pen: Vec2?) -> List<Stroke> {
  color = palette.of_line(draft.line)
  (start, end) = (vec2(platform_edge, 0), vec2(platform_length - platform_edge, 0))
  var all = draft.stops.map(stop => {
    Stroke {
      from: stop.site.to_map(start),
      to: stop.site.to_map(end),
      radius: platform_edge,
      color: color * 0.2,
    }
  })

  if draft.places.last() is some(last) and pen is some(to) {
    all.push(Stroke { from: last.center(), to, radius: 1, color })
  }

  all
}
