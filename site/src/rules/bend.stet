// A center line that can't turn too tightly, since it's made of an arc, a straight and another arc.
import math { pi, tau }
import shading { Vec2, abs, clamp, direction, modulo, sign, sqrt }
import ./site { Site }

// The inner track is 17 paces nearer the middle of an arc than this.
const usual_radius = 40
const least_radius = 24

// A train that went round a tighter loop would meet its own tail.
const loop_radius: F32 = 32

// A positive `radius` turns right, and a negative one left.
data Arc { radius: F32, length: F32 }

pub type Bend { start: Site, first: Arc, pub readonly straight: F32, last: Arc }

// The widest bend that leaves one point along its axis, and meets another along its own. If even
// the tightest has no room, it goes round in a loop.
pub fn Bend.between(start: Site, end: Site) -> Bend {
  for radius in reverse least_radius + 1..=usual_radius {
    bend = shortest(start, end, F32(radius))
    if bend.largest_turn() <= pi { return bend }
  }

  // A hairpin of a little over half a turn is still better than a loop.
  tightest = shortest(start, end, least_radius)
  if tightest.largest_turn() <= 1.25 * pi { tightest } else { shortest(start, end, loop_radius) }
}

fn shortest(start: Site, end: Site, radius: F32) -> Bend {
  turns = [(radius, radius), (radius, -radius), (-radius, radius), (-radius, -radius)]
  turns.filter_map(((first, last)) => join(start, end, first, last)).min_by(bend => bend.length())
    else panic("two arcs that turn the same way can be joined")
}

// The straight touches both circles. It's none if they turn opposite ways and overlap.
fn join(start: Site, end: Site, first: F32, last: F32) -> Bend? {
  apart = pivot(end, last) - pivot(start, first)
  aside = last - first
  if apart.length() < abs(aside) { return none }
  straight = sqrt(max(apart.length_squared() - aside * aside, 0))
  heading = try (apart * straight - apart.perpendicular() * aside).normalize()
  Bend {
    start,
    first: arc(first, start.axis, heading),
    straight,
    last: arc(last, heading, end.axis),
  }
}

fn pivot(from: Site, radius: F32) -> Vec2 { from.center + from.axis.perpendicular() * radius }

// The arc that turns one heading into another.
fn arc(radius: F32, from: Vec2, to: Vec2) -> Arc {
  angle = from.cross(to).atan2(from.dot(to))
  Arc { radius, length: modulo(angle * sign(radius), tau) * abs(radius) }
}

fn Arc.turn(self) -> F32 { @length / abs(@radius) }

// Goes this far around, or to the arc's end.
fn Arc.go_along(self, from: Site, distance: F32) -> Site {
  axis = from.axis.rotate(direction(clamp(distance, 0, @length) / @radius))
  Site { center: pivot(from, @radius) - axis.perpendicular() * @radius, axis }
}

fn Bend.largest_turn(self) -> F32 { max(@first.turn(), @last.turn()) }

pub fn Bend.length(self) -> F32 { @first.length + @straight + @last.length }

pub fn Bend.past_first_arc(self, distance: F32) -> F32 { distance - @first.length }

// The point that's this far along, with the way that the bend is heading there.
pub fn Bend.at(self, distance: F32) -> Site {
  var reached = @first.go_along(@start, distance)
  reached.center += reached.axis * clamp(@past_first_arc(distance), 0, @straight)
  @last.go_along(reached, @past_first_arc(distance) - @straight)
}
