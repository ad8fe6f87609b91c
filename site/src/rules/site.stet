// Where a platform lies on the map.
import shading { Vec2, abs, vec2 }
import ./sizes { platform_length }

// A platform is an island with a track on each side. These are measured from its center line.
pub const platform_edge: F32 = 12
pub const track_offset: F32 = 17

const half_length: F32 = platform_length / 2

// The ground that a platform and its tracks keep to themselves, measured from its center.
const reserved = vec2(half_length + 6, track_offset + 8)

// `axis` is 1.0 long, and points toward the end of the line. On the platform itself, x is the
// distance from its start, and y is the distance to the right of its center line.
pub data Site { center: Vec2, axis: Vec2 }

pub fn Site.to_map(self, on_platform: Vec2) -> Vec2 {
  @center + (on_platform - vec2(half_length, 0)).rotate(@axis)
}

pub fn Site.from_map(self, on_map: Vec2) -> Vec2 {
  at = @from_center(on_map)
  vec2(at.x + half_length, at.y)
}

// The same, but with x measured from the site's center.
pub fn Site.from_center(self, on_map: Vec2) -> Vec2 {
  offset = on_map - @center
  vec2(offset.dot(@axis), @axis.cross(offset))
}

// Two rectangles are apart if a side of one of them separates them.
pub fn Site.overlaps(self, other: Site) -> Bool {
  not @is_separated_from(other) and not other.is_separated_from(self)
}

fn Site.is_separated_from(self, other: Site) -> Bool {
  (parallel, crosswise) = (abs(@axis.dot(other.axis)), abs(@axis.cross(other.axis)))
  offset = other.center - @center
  abs(offset.dot(@axis)) > reserved.x + reserved.x * parallel + reserved.y * crosswise
    or abs(@axis.cross(offset)) > reserved.y + reserved.x * crosswise + reserved.y * parallel
}
