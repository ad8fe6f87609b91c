// Where to write each place's name, so that it's near its station and clear of the tracks.
import math { tau }
import shading { Vec2, abs, direction, vec2 }
import ./rules/city { Place, map_center, map_size }
import ./rules/plan { Plan }
import ./rules/track { Track }

const bearings = 16
const clearance = vec2(10, 15)
const letter_width: F32 = 7

// On a phone the names are large for the map, and would run off its sides.
const side_margin: F32 = 65

pub data Label { key place: Place, at: Vec2, is_served: Bool }

pub fn arrange(plan: Plan) -> List<Label> {
  obstacles =
    plan.lines().flat_map(line => trace(Track.through(plan.stops_of(line).map(it => it.site))))
  Place.all.map(place => Label {
    place,
    at: best_spot(place, obstacles),
    is_served: plan.serves(place),
  })
}

fn trace(track: Track) -> List<Vec2> {
  List.filled_by((track.length() / 10).to_int_clamped(0, 9999), k => track.point_at(F32(k) * 10))
}

// This tries wider and wider rings around the place, beginning each one below it.
fn best_spot(place: Place, obstacles: [Vec2]) -> Vec2 {
  half_size = vec2(F32(place.title.size) * letter_width / 2, 0) + clearance
  near = obstacles.filter(point => (point - place.center()).length() < 200)
  spots = List.filled_by(7 * bearings, k => {
    place.center() + direction(tau * (0.25 + F32(k) / bearings)) * F32(30 + k / bearings * 11)
  })

  spots
      .filter(spot => abs(spot.x - map_center.x) < map_size.x / 2 - side_margin)
      .min_by(
        spot => near.count(point => ((point - spot).abs() / half_size).max_abs_component() < 1)
      )
    else panic("there are always spots")
}
