// Where a platform lies on the map, and how room is found for a new one.
import shading { Vec2, abs, vec2 }
import ./city { map_center, map_size }
import ./sizes { platform_length }

// A platform is an island with a track on each side. These are measured from its center line.
pub const platform_edge: F32 = 12
pub const track_offset: F32 = 17

const half_length: F32 = platform_length / 2

// The ground that a platform and its tracks keep to themselves, measured from its center.
const reserved = vec2(half_length + 6, track_offset + 8)

// A platform is near its place if it's within this many steps of it, across the map and down it.
const near_steps = 8
const search_step: F32 = 10
const whole_map_steps = (map_size.max_abs_component() / search_step).to_int_clamped()

// A platform's center stays this far inside the map, so that all of it can be seen.
const edge_margin: F32 = 60

// Platforms that are closer than this make for a cramped curve between them.
const roomy_gap: F32 = 165

// The cosine of the most that a track should swing between a platform and the way to the next,
// which is about 110 degrees.
const widest_swing: F32 = -0.34

// `axis` is 1.0 long, and points toward the end of the line. On the platform itself, x is the
// distance from its start, and y is the distance to the right of its center line.
pub data Site { center: Vec2, axis: Vec2 }

pub fn Site.to_map(self, on_platform: Vec2) -> Vec2 {
  @center + (on_platform - vec2(half_length, 0)).rotate(@axis)
}

pub fn Site.from_map(self, on_map: Vec2) -> Vec2 {
  offset = on_map - @center
  vec2(offset.dot(@axis) + half_length, @axis.cross(offset))
}

// Two rectangles are apart if a side of one of them separates them.
pub fn Site.overlaps(self, other: Site) -> Bool {
  not @is_separated_from(other) and not other.is_separated_from(self)
}

fn Site.is_separated_from(self, other: Site) -> Bool {
  (parallel, crosswise) = (abs(@axis.dot(other.axis)), abs(@axis.cross(other.axis)))
  offset = other.center - @center
  abs(offset.dot(@axis)) > reserved.x + reserved.x * parallel + reserved.y * crosswise
    or abs(@axis.cross(offset)) > reserved.y + reserved.x * crosswise + reserved.y * parallel
}

// The best free site near `wanted`, for a line that comes from one point and goes on to another. A
// terminus lacks one of the two.
pub fn find(wanted: Vec2, from: Vec2?, to: Vec2?, taken: [Site]) -> Site? {
  best(free_within(near_steps, wanted, from, to, taken), wanted, from, to)
}

// The same, however far off it is. That could be behind the platform before it, where the track
// would have to double back, so such a site is the last resort.
pub fn find_anywhere(wanted: Vec2, previous: Site?, to: Vec2?, taken: [Site]) -> Site? {
  from = previous?.center
  free = free_within(whole_map_steps, wanted, from, to, taken)
  ahead = free.filter(site => previous is some(it) and it.leads_to(site))
  best(ahead, wanted, from, to) else best(free, wanted, from, to)
}

fn Site.leads_to(self, next: Site) -> Bool {
  across = (next.to_map(vec2(0, 0)) - @to_map(vec2(platform_length, 0))).normalize_or_zero()
  min(@axis.dot(across), next.axis.dot(across)) > widest_swing
}

fn free_within(steps: Int, wanted: Vec2, from: Vec2?, to: Vec2?, taken: [Site]) -> List<Site> {
  var free = List<Site>()
  for across in -steps..=steps {
    for down in -steps..=steps {
      center = wanted + vec2(F32(across), F32(down)) * search_step
      if not is_on_map(center) { continue }
      site = Site { center, axis: direction_through(center, from, to) }
      if not taken.any(other => site.overlaps(other)) { free.push(site) }
    }
  }

  free
}

fn best(free: [Site], wanted: Vec2, from: Vec2?, to: Vec2?) -> Site? {
  free.min_by(site => {
    (site.center - wanted).length() + cramp(site.center, from) + cramp(site.center, to)
  })
}

fn is_on_map(center: Vec2) -> Bool {
  ((center - map_center).abs() / (map_size / 2 - edge_margin)).max_abs_component() <= 1
}

fn direction_through(center: Vec2, from: Vec2?, to: Vec2?) -> Vec2 {
  arriving = (center - (from else center)).normalize_or_zero()
  leaving = ((to else center) - center).normalize_or_zero()
  (arriving + leaving).normalize() else vec2(1, 0)
}

fn cramp(center: Vec2, neighbor: Vec2?) -> F32 {
  other = neighbor else return 0
  max(roomy_gap - (other - center).length(), 0) * 0.9
}
