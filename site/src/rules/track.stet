// A line's track. It's one closed circuit: out along the right of each platform, around a loop at
// the terminus, and back along the other side. So a train never has to reverse.
import math { pi }
import shading { Vec2, direction, mix, modulo, smoothstep, vec2 }
import ./site { Site, track_offset }
import ./sizes { platform_length }

// Between stations the two tracks draw together, until each is this far from the center line.
const tunnel_offset: F32 = 5.4
const taper_length: F32 = 80

// The track runs straight for this far past each end of a platform.
const overrun: F32 = 3

const points_per_tunnel = 28
const points_per_loop = 14

// The last point is the first again. `distances` has how far each point is around the circuit, and
// `berths` has the same for the middle of each stop, in the order that a train makes them.
pub type Track {
  pub readonly points: List<Vec2> = [],
  pub readonly distances: List<F32> = [],
  pub readonly berths: List<F32> = [],
}

pub fn Track.through(sites: [Site]) -> Track {
  require sites.size >= 2

  var track = Track {}
  track.lay_one_way(sites)
  track.lay_one_way(sites.reversed().map(site => Site { ..site, axis: site.axis * -1 }))
  track.lay(copy track.points[0])
  track
}

fn Track.lay_one_way(edit self, sites: [Site]) {
  for index, site in sites {
    @lay(site.to_map(vec2(-overrun, track_offset)))
    @berths.push(@length() + overrun + platform_length / 2)
    @lay(site.to_map(vec2(platform_length + overrun, track_offset)))
    if sites.get(index + 1) is some(next) { @lay_tunnel(site, next) } else { @lay_loop(site) }
  }
}

// The center line is a Bézier curve that leaves one platform and meets the next head on.
fn Track.lay_tunnel(edit self, from: Site, to: Site) {
  (start, end) = (from.to_map(vec2(platform_length + overrun, 0)), to.to_map(vec2(-overrun, 0)))
  span = (end - start).length()
  (after_start, before_end) = (start + from.axis * span * 0.4, end - to.axis * span * 0.4)
  for k in 1..points_per_tunnel {
    t = F32(k) / points_per_tunnel
    between = after_start.mix(before_end, t)
    behind = start.mix(after_start, t).mix(between, t)
    ahead = between.mix(before_end.mix(end, t), t)
    closeness = smoothstep(0, taper_length, t * span) * smoothstep(0, taper_length, (1 - t) * span)
    offset = mix(track_offset, tunnel_offset, closeness)
    @lay(behind.mix(ahead, t) + (ahead - behind).normalize_or_zero().perpendicular() * offset)
  }
}

fn Track.lay_loop(edit self, terminus: Site) {
  for k in 1..points_per_loop {
    around = direction(pi * (0.5 - F32(k) / points_per_loop)) * track_offset
    @lay(terminus.to_map(vec2(platform_length + overrun, 0) + around))
  }
}

fn Track.lay(edit self, point: Vec2) {
  @distances.push(@length() + (point - (@points.last() else point)).length())
  @points.push(point)
}

pub fn Track.length(self) -> F32 { @distances.last() else 0 }

// How far a train has to go forward to get from one distance to another.
pub fn Track.between(self, from: F32, to: F32) -> F32 { modulo(to - from, @length()) }

pub fn Track.point_at(self, distance: F32) -> Vec2 {
  wrapped = modulo(distance, @length())
  next = @distances.partition_point(passed => passed <= wrapped).clamp(1, @points.size - 1)
  (before, after) = (@distances[next - 1], @distances[next])
  @points[next - 1].mix(@points[next], (wrapped - before) / max(after - before, 0.001))
}
