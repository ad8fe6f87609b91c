// A line's track. It's one closed circuit: out along the right of each platform, around a loop at
// the terminus, and back along the other side. So a train never has to reverse.
import math { pi }
import shading { Vec2, direction, mix, modulo, smoothstep, vec2 }
import ./bend { Bend }
import ./site { Site, track_offset }
import ./sizes { platform_length }

// Between stations the two tracks draw together, until each is this far from the center line.
const tunnel_offset: F32 = 5.4
const taper_length: F32 = 80

// The track runs straight for this far past each end of a platform.
const overrun: F32 = 3

const points_per_tunnel = 28
const points_per_loop = 14
const paces_per_bend_piece: F32 = 3

// A piece of track that's longer than this doesn't soften the corner at its end any further.
const longest_rounding: F32 = 4

// The last point is the first again. `distances` has how far each point is around the circuit, and
// `berths` has the same for the middle of each stop, in the order that a train makes them.
pub type Track {
  pub readonly points: List<Vec2> = [],
  pub readonly distances: List<F32> = [],
  pub readonly berths: List<F32> = [],
}

pub fn Track.through(sites: [Site]) -> Track {
  require sites.size >= 2

  tunnels = List.filled_by(sites.size - 1, k => Tunnel.between(sites[k], sites[k + 1]))
  var track = Track {}
  track.lay_one_way(sites, tunnels.map(tunnel => tunnel.onward))
  track.lay_one_way(sites.reversed().map(turned), tunnels.reversed().map(tunnel => tunnel.back))
  track.lay(copy track.points[0])
  track
}

fn turned(site: Site) -> Site { Site { ..site, axis: site.axis * -1 } }

fn Track.lay_one_way(edit self, sites: [Site], tunnels: [List<Vec2>]) {
  for index, site in sites {
    @lay(site.to_map(vec2(-overrun, track_offset)))
    @berths.push(@length() + overrun + platform_length / 2)
    @lay(site.to_map(vec2(platform_length + overrun, track_offset)))
    if tunnels.get(index) is some(points) {
      for point in points { @lay(point) }
    } else {
      @lay_loop(site)
    }
  }
}

fn Track.lay_loop(edit self, terminus: Site) {
  for k in 1..points_per_loop {
    around = direction(pi * (0.5 - F32(k) / points_per_loop)) * track_offset
    @lay(terminus.to_map(vec2(platform_length + overrun, 0) + around))
  }
}

fn Track.lay(edit self, point: Vec2) {
  @distances.push(@length() + (point - (@points.last() else point)).length())
  @points.push(point)
}

pub fn Track.length(self) -> F32 { @distances.last() else 0 }

// How far a train has to go forward to get from one distance to another.
pub fn Track.between(self, from: F32, to: F32) -> F32 { modulo(to - from, @length()) }

pub fn Track.point_at(self, distance: F32) -> Vec2 {
  wrapped = modulo(distance, @length())
  next = @distances.partition_point(passed => passed <= wrapped).clamp(1, @points.size - 1)
  (before, after) = (@distances[next - 1], @distances[next])
  @points[next - 1].mix(@points[next], (wrapped - before) / max(after - before, 0.001))
}

// ## Tunnels

// The points of the two tracks between a platform and the next, in the order that trains pass them.
data Tunnel { onward: List<Vec2>, back: List<Vec2> }

// A tunnel sweeps from one platform to the next, unless that would put a corner in either track.
fn Tunnel.between(from: Site, to: Site) -> Tunnel {
  swept = Tunnel { onward: sweep(from, to), back: sweep(turned(to), turned(from)) }
  if is_smooth(from, swept.onward, to) and is_smooth(turned(to), swept.back, turned(from)) {
    return swept
  }

  (start, end) = mouths(from, to)
  bend = Bend.between(Site { ..from, center: start }, Site { ..to, center: end })
  Tunnel { onward: beside(bend, 1), back: beside(bend, -1).reversed() }
}

// The two ends of a tunnel's center line.
fn mouths(from: Site, to: Site) -> (Vec2, Vec2) {
  (from.to_map(vec2(platform_length + overrun, 0)), to.to_map(vec2(-overrun, 0)))
}

// How far each track is from the center line, with this much room to taper behind and ahead.
fn offset_at(behind: F32, ahead: F32) -> F32 {
  closeness = smoothstep(0, taper_length, behind) * smoothstep(0, taper_length, ahead)
  mix(track_offset, tunnel_offset, closeness)
}

// The center line is a Bézier curve that leaves one platform and meets the next head on.
fn sweep(from: Site, to: Site) -> List<Vec2> {
  (start, end) = mouths(from, to)
  span = (end - start).length()
  (after_start, before_end) = (start + from.axis * span * 0.4, end - to.axis * span * 0.4)
  List.filled_by(points_per_tunnel - 1, k => {
    t = F32(k + 1) / points_per_tunnel
    between = after_start.mix(before_end, t)
    behind = start.mix(after_start, t).mix(between, t)
    ahead = between.mix(before_end.mix(end, t), t)
    offset = offset_at(t * span, (1 - t) * span)
    behind.mix(ahead, t) + (ahead - behind).normalize_or_zero().perpendicular() * offset
  })
}

// The track on a bend's right, or with a `side` of -1.0, on its left. The two only draw together on
// the straight, since a track that was still tapering would have a kink where an arc ends.
fn beside(bend: Bend, side: F32) -> List<Vec2> {
  pieces = (bend.length() / paces_per_bend_piece).ceil().to_int_clamped()
  List.filled_by(pieces - 1, k => {
    distance = bend.length() * F32(k + 1) / F32(pieces)
    (middle, behind) = (bend.at(distance), bend.past_first_arc(distance))
    middle.center + middle.axis.perpendicular() * side * offset_at(behind, bend.straight - behind)
  })
}

// Whether a track gets from one platform to the next with no turn that's sharper than a terminus's.
fn is_smooth(from: Site, tunnel: [Vec2], to: Site) -> Bool {
  leaving = [0, overrun].map(x => from.to_map(vec2(platform_length + x, track_offset)))
  arriving = [overrun, 0].map(x => to.to_map(vec2(-x, track_offset)))
  points = leaving + tunnel + arriving
  for k in 2..points.size {
    (behind, ahead) = (points[k - 1] - points[k - 2], points[k] - points[k - 1])
    rounding = min((behind.length() + ahead.length()) / 2, longest_rounding)
    if behind.cross(ahead).atan2(behind.dot(ahead)).abs() > rounding / track_offset { return false }
  }

  true
}
