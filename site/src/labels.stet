// Where to write each place's name, so that it's near its station and clear of the tracks and the
// other names.
import math { tau }
import shading { Vec2, abs, direction, vec2 }
import ./rules/city { Place, map_center, map_size }
import ./rules/plan { Plan }
import ./rules/site { Site }
import ./rules/track { Track }

const bearings = 16
const clearance = vec2(10, 15)
const letter_width: F32 = 7

// On a phone the names are large for the map, and would run off its edges or into each other.
const margin = vec2(65, 20)
const largest_letter = vec2(13, 30)

pub data Label { key place: Place, at: Vec2, is_served: Bool }

// All that the names depend on. It stays the same while a staircase is dragged.
pub data Footprint { lines: List<List<Site>>, served: List<Place> }

pub fn Footprint.of(plan: Plan) -> Footprint {
  lines = plan.lines().map(line => plan.stops_of(line).map(stop => stop.site))
  Footprint { lines, served: Place.all.filter(place => plan.serves(place)) }
}

pub fn arrange(footprint: Footprint) -> List<Label> {
  obstacles = footprint.lines.flat_map(sites => trace(Track.through(sites)))
  var placed = List<Label>()
  for place in Place.all {
    at = best_spot(place, obstacles, placed)
    placed.push(Label { place, at, is_served: footprint.served.has(place) })
  }

  placed
}

fn Label.would_touch(self, place: Place, at: Vec2) -> Bool {
  letters = F32(@place.title.size + place.title.size) / 2
  ((at - @at).abs() / (largest_letter * vec2(letters, 1))).max_abs_component() < 1
}

fn trace(track: Track) -> List<Vec2> {
  List.filled_by((track.length() / 10).to_int_clamped(0, 9999), k => track.point_at(F32(k) * 10))
}

// This tries wider and wider rings around the place, beginning each one below it.
fn best_spot(place: Place, obstacles: [Vec2], placed: [Label]) -> Vec2 {
  half_size = vec2(F32(place.title.size) * letter_width / 2, 0) + clearance
  near = obstacles.filter(point => (point - place.center()).length() < 200)
  spots = List.filled_by(7 * bearings, k => {
    place.center() + direction(tau * (0.25 + F32(k) / bearings)) * F32(30 + k / bearings * 11)
  })

  spots
      .filter(spot => ((spot - map_center).abs() / (map_size / 2 - margin)).max_abs_component() < 1)
      .min_by(spot => {
        tracks = near.count(point => ((point - spot).abs() / half_size).max_abs_component() < 1)
        (placed.count(other => other.would_touch(place, spot)), tracks)
      })
    else panic("there are always spots")
}
