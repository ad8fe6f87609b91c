// What's at a point on the map.
import shading { Vec2, abs }
import ./rules/city { Place }
import ./rules/plan { Plan, WayId }
import ./rules/site { track_offset }
import ./rules/sizes { platform_length }
import ./rules/stop { Stop }

pub fn stop_at(plan: Plan, point: Vec2) -> Stop? {
  plan.stops.first_where(stop => {
    at = stop.site.from_map(point)
    -5 < at.x < platform_length + 5 and abs(at.y) < track_offset + 5
  })
}

// The nearest staircase or end of a passage, if it's within reach.
pub fn way_at(plan: Plan, point: Vec2, reach: F32) -> WayId? {
  var nearest: WayId? = none, least = reach
  for stop in plan.stops {
    for index, way in stop.ways {
      distance = (stop.position_of(way) - point).length()
      if distance < least {
        (nearest, least) = (WayId { line: stop.line, place: stop.place, index }, distance)
      }
    }
  }

  nearest
}

pub fn place_at(point: Vec2, reach: F32) -> Place? {
  Place.all.first_where(place => (place.center() - point).length() < reach)
}
