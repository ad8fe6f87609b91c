// What's at a point on the map.
import shading { Vec2, abs }
import ./rules/plan { Plan }
import ./rules/site { track_offset }
import ./rules/sizes { platform_length }
import ./rules/stop { Stop }

pub fn stop_at(plan: Plan, point: Vec2) -> Stop? {
  plan.stops.first_where(stop => {
    at = stop.site.from_map(point)
    -5 < at.x < platform_length + 5 and abs(at.y) < track_offset + 5
  })
}
