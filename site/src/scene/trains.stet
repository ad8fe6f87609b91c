// The cars, seen from above with their roofs off. Each glows with how full it is. A small one is
// slimmer, and has white ends.
import gpu
import graphics { RenderPass }
import shading { Rgb, Rgba, Vec2, abs, exp, smoothstep, vec2 }
import ../rules/car { seat_count }
import ../rules/line { Line }
import ../rules/rider { side_of }
import ../rules/site { Site }
import ../rules/sizes { car_count, car_length, door_spacing, doors_per_car }
import ../rules/train { Train }
import ./palette
import ./shapes { inside, outline, paint, quad_on, rounded_box }

const half_size = vec2(car_length / 2 - 0.35, 4.5)
const small_half_size = vec2(half_size.x, 3.7)
const white_end_length: F32 = 1.2
const glow_reach = vec2(20, 14)

// `forward` is 1.0 or -1.0, by which way along its axis the car is going. `open` is 1.0 for each of
// its two doors that's open.
pub data Body {
  site: Site,
  color: Rgb,
  crush: F32,
  forward: F32,
  is_leading: Bool,
  is_small: Bool,
  open: Vec2,
}

pub fn bodies(line: Line, train: Train) -> List<Body> {
  forward = side_of(line.call_of(train).1)
  List.filled_by(car_count, number => {
    load = F32(train.cars[number].load())
    Body {
      site: line.car_site(train, number),
      color: palette.of_load(load, line.car_size),
      crush: smoothstep(seat_count, F32(line.car_size.capacity), load),
      forward,
      is_leading: number == if forward > 0 { car_count - 1 } else { 0 },
      is_small: train.cars[number].size == :small,
      open: vec2(
        openness(train, number * doors_per_car),
        openness(train, number * doors_per_car + 1),
      ),
    }
  })
}

fn openness(train: Train, door: Int) -> F32 {
  if train.dwell is some(dwell) and dwell.doors[door].is_open { 1 } else { 0 }
}

pub fn draw(edit pass: RenderPass, all: [Body], grain: F32) {
  buffer = gpu.Buffer.of(all)
  pass.draw_quads(
    buffer,
    :add,
    body => quad_on(body.site, glow_reach),
    (pixel, body) => {
      body.glow_at(body.site.from_center(pixel.position_2d())).opaque()
    },
  )

  pass.draw_quads(
    buffer,
    :premultiplied,
    body => quad_on(body.site, half_size + grain),
    (pixel, body) => {
      body.color_at(body.site.from_center(pixel.position_2d()), grain)
    },
  )
}

fn Body.half_size(self) -> Vec2 {
  if @is_small { small_half_size } else { half_size }
}

fn Body.glow_at(self, at: Vec2) -> Rgb {
  distance = max(rounded_box(at, @half_size(), 2), 0)
  crush = @color * (@crush * 0.5 * exp(-distance * 0.4) * smoothstep(9, 4, distance))
  crush + palette.staircase * (@headlight(at) + @doorlight(at))
}

fn Body.headlight(self, at: Vec2) -> F32 {
  ahead = at.x * @forward - half_size.x
  if not @is_leading or ahead < -1 { return 0 }
  smoothstep(3.4 + ahead * 0.25, 1, abs(at.y)) * smoothstep(12, -4, ahead).powi(2) * 0.45
}

// Light spills onto the platform from each open door, so the busiest is the last to go dark.
fn Body.doorlight(self, at: Vec2) -> F32 {
  out = -at.y * @forward - @half_size().y
  if out < -1 { return 0 }
  spread = smoothstep(2 + out * 0.3, 1.2, abs(abs(at.x) - door_spacing / 2))
  @openness_at(at) * spread * smoothstep(9, -3, out).powi(2) * 0.9
}

fn Body.openness_at(self, at: Vec2) -> F32 {
  if at.x < 0 { @open.x } else { @open.y }
}

fn Body.color_at(self, at: Vec2, grain: F32) -> Rgba {
  distance =
    rounded_box(at, @half_size(), if @is_leading and at.x * @forward > 0 { 2.4 } else { 1.3 })
  from_door = abs(abs(at.x) - door_spacing / 2 + 0.3) - 1.3
  bench = inside(max(-from_door, 1.5 - abs(at.y)), grain)
  floor = palette.shadow.mix(@color, 0.13 + 0.3 * @crush + 0.14 * bench)
  doorway = inside(max(from_door, at.y * @forward), grain) * @openness_at(at)
  wall = @color.mix(palette.staircase, doorway)
  walled = paint(floor.opaque(), wall, outline(distance + 0.4, 0.8, grain))
  white_end = if @is_small { inside(half_size.x - white_end_length - abs(at.x), grain) } else { 0 }
  paint(walled, palette.small_car_ends, white_end) * inside(distance, grain)
}
