// The platforms' floors.
import gpu
import graphics { RenderPass, Texture }
import shading { Quad, Rgb, Rgba, Vec2, abs, modulo, smoothstep, srgb, vec2 }
import ../rules/plan { Plan }
import ../rules/site { Site, platform_edge }
import ../rules/sizes { door_spacing, platform_length }
import ./fans
import ./palette
import ./shapes { inside, outline, paint, rounded_box }

const half_size = vec2(platform_length / 2 + 2, platform_edge)
const concrete = srgb(0x182036)
const tile_size: F32 = 4

data Floor { site: Site, color: Rgb }

pub fn draw(edit pass: RenderPass, plan: Plan, wear: Texture, grain: F32) {
  floors = plan.stops.map(stop => Floor { site: stop.site, color: palette.of_line(stop.line) })
  pass.draw_quads(
    gpu.Buffer.of(floors),
    :premultiplied,
    floor => shapes.quad_on(floor.site, half_size + grain),
    (pixel, floor) => {
      worn = wear.load(pixel.column(), pixel.row()).r
      floor.color_at(floor.site.from_map(pixel.position_2d()), worn, grain)
    },
  )
}

fn Floor.color_at(self, at: Vec2, worn: F32, grain: F32) -> Rgba {
  distance = rounded_box(at - vec2(platform_length / 2, 0), half_size, 2.5)
  joint = min(from_multiple(at.x, tile_size), from_multiple(at.y, tile_size))
  var floor = ((concrete + fans.light(worn)) * (1 - 0.35 * outline(joint, 0.12, grain))).opaque()

  // The edge is in the line's color, with a gap where each door will open.
  from_door = from_multiple(at.x - door_spacing / 2, door_spacing)
  is_by_door =
    inside(from_door - 1.4, grain) * smoothstep(platform_edge - 3, platform_edge - 2, abs(at.y))
  floor = paint(floor, @color, inside(-0.7 - distance, grain) * (0.85 - 0.6 * is_by_door))
  floor * inside(distance, grain)
}

fn from_multiple(x: F32, of: F32) -> F32 { abs(modulo(x + of / 2, of) - of / 2) }
