// The marks that waiting riders leave on a platform. Old ones fade, so the floor shows how people
// have chosen lately.
import shading { Vec2, smoothstep }

const lifetime_seconds = 130.0
const fade_in_seconds: F32 = 1.5

// Someone walked `from` one point, and waited at `spot` for the door at `sill`.
pub data Mark { from: Vec2, spot: Vec2, sill: Vec2, made_at: F64 }

// The oldest marks come first.
pub type Wear { pub readonly marks: List<Mark> = [], clock: F64 = 0 }

pub fn Wear.new() -> Wear { Wear {} }

pub fn Wear.add(edit self, from: Vec2, spot: Vec2, sill: Vec2) {
  @marks.push(Mark { from, spot, sill, made_at: @clock })
}

pub fn Wear.step(edit self, seconds: F32) {
  @clock += F64(seconds)
  faded = @marks.partition_point(mark => @clock - mark.made_at > lifetime_seconds)
  @marks.remove_range(0, faded)
}

// This runs from 0.0 to 1.0.
pub fn Wear.strength(self, mark: Mark) -> F32 {
  age = F32(@clock - mark.made_at)
  smoothstep(0, fade_in_seconds, age) * smoothstep(F32(lifetime_seconds), 0, age)
}
