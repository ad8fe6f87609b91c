// The city overhead, drawn faintly behind the subway. Each place has a grid of streets at an angle
// of its own, and a boulevard runs wherever two grids meet.
import shading {
  Rgb, Vec2, abs, cos, direction, floor, fract, mix, noise, random, rgb, sin, smoothstep, step,
  vec2,
}
import ../rules/city { Place, map_center, map_size }
import ../rules/demand { Period }
import ./shapes { inside, outline, rounded_box }

// `lamps` is the share of roofs that show a light, and `floodlights` runs from 0.0 to 1.0.
pub data Sky { light: Rgb, lamps: F32, floodlights: F32 = 0 }

pub table sky_at(period: Period) -> Sky {
  :morning => Sky { light: rgb(0.006, 0.009, 0.021), lamps: 0.1 }
  :midday  => Sky { light: rgb(0.008, 0.014, 0.024), lamps: 0 }
  :evening => Sky { light: rgb(0.012, 0.007, 0.019), lamps: 0.22 }
  :night   => Sky { light: rgb(0.004, 0.005, 0.014), lamps: 0.36, floodlights: 1 }
}

pub fn Sky.approach(edit self, goal: Sky, share: F32) {
  @light = @light.mix(goal.light, share)
  @lamps += (goal.lamps - @lamps) * share
  @floodlights += (goal.floodlights - @floodlights) * share
}

const centers = Place.all.map(place => place.center())
const block_size = vec2(30, 20)
const river_half_width: F32 = 19
const stadium_center = vec2(862, 575)
const stadium_half_size = vec2(27, 36)

pub fn color_at(at: Vec2, sky: Sky, grain: F32) -> Rgb {
  road = sky.light * 0.45
  from_bank = abs(at.y - 500 - 42 * sin((at.x - 330) / 125)) - river_half_width
  from_stadium = rounded_box(at - stadium_center, stadium_half_size, 22)

  // The city thins out toward the edges of the map.
  outskirts = smoothstep(0.45, 0.95, ((at - map_center) / map_size).length())
  land = blocks(at, min(from_bank, from_stadium) - 4, sky, grain).mix(road, outskirts)
  land
      .mix(river(at, from_bank, sky), inside(from_bank, grain))
      .mix(stadium(at - stadium_center, from_stadium, sky, grain), inside(from_stadium, grain))
    + rgb(0.03, 0.04, 0.05) * (sky.floodlights * smoothstep(70, -10, from_stadium).powi(3))
}

// The nearest place's center, and how far it is to the edge of that place's grid.
fn neighborhood(at: Vec2) -> (Vec2, F32) {
  var nearest = centers[0], second = centers[1]
  for center in centers[1..] {
    distance = (center - at).length_squared()
    if distance < (nearest - at).length_squared() {
      (nearest, second) = (center, nearest)
    } else if distance < (second - at).length_squared() {
      second = center
    }
  }

  (nearest, (nearest.mix(second, 0.5) - at).dot((second - nearest).normalize_or_zero()))
}

// `room` is how far it is to the nearest thing that can't be built on.
fn blocks(at: Vec2, room: F32, sky: Sky, grain: F32) -> Rgb {
  (center, from_boulevard) = neighborhood(at)
  on_grid = (at - center).rotate(direction(center.x * 0.37))
  in_block = ((on_grid / block_size).map(fract) - 0.5) * block_size
  distance = max(rounded_box(in_block, block_size / 2 - 1.3, 1.2), max(3 - from_boulevard, -room))
  block = (on_grid / block_size).map(floor)
  is_park = noise(block * 0.45 + center) > 0.8
  roofs = if is_park { park(at, sky) } else { lots(on_grid, center, sky, grain) }
  (sky.light * 0.45).mix(roofs, inside(distance, grain))
}

fn lots(on_grid: Vec2, center: Vec2, sky: Sky, grain: F32) -> Rgb {
  lot = (on_grid / 10).map(floor) + center
  window = (on_grid / 2.5).map(floor) + center
  pane = inside(rounded_box(((on_grid / 2.5).map(fract) - 0.5) * 2.5, vec2(0.6, 0.4), 0), grain)
  is_lit = step(scatter(lot + 7), sky.lamps) * step(scatter(window), 0.45)

  // From afar, the lights are dimmed so that they don't look like riders.
  lamplight = rgb(0.1, 0.062, 0.025) * mix(1, 0.3, smoothstep(0.25, 0.8, grain))
  sky.light * (0.75 + 0.45 * scatter(lot)) + lamplight * (pane * is_lit)
}

// A number from 0.0 to 1.0 that looks random, for a cell of a grid.
fn scatter(cell: Vec2) -> F32 {
  random((cell.x + cell.y * 1009).to_int_clamped(-9_000_000, 9_000_000))
}

fn park(at: Vec2, sky: Sky) -> Rgb {
  rgb(0.25, 0.85, 0.6) * (sky.light.b * (0.35 + 0.35 * noise(at * 0.35)))
}

fn river(at: Vec2, from_bank: F32, sky: Sky) -> Rgb {
  ripples = noise(vec2(at.x * 0.04, from_bank * 0.5 + cos(at.x * 0.03))).powi(3)
  rgb(0.1, 0.55, 1.3) * (sky.light.b * (0.8 + 0.5 * ripples + 0.5 * smoothstep(-5, 0, from_bank)))
}

fn stadium(at: Vec2, from_wall: F32, sky: Sky, grain: F32) -> Rgb {
  stands = sky.light * (1.6 + 0.8 * outline(fract(from_wall / 3) * 3 - 1.5, 0.8, grain))
  touchline = rounded_box(at, vec2(12, 19), 0)
  markings = min(abs(touchline), min(abs(at.length() - 4), max(abs(at.y), touchline)))
  grass = rgb(0.006, 0.03, 0.02) * (1 + 0.25 * step(0.5, fract(at.y / 7.6)))
  pitch = grass + rgb(0.04, 0.05, 0.05) * outline(markings, 0.4, grain)
  stands.mix(pitch, inside(touchline - 2, grain)) * (1 + 4 * sky.floodlights)
}
