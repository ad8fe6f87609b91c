// The rider whom a person is following.
import shading { Vec2 }
import ./camera
import ./rules/city { LineId }
import ./rules/sighting { Sighting }
import ./world

var id: Int? = none

// This is none once they've been counted out.
pub live seen: Sighting? = sighting.find(world.subway, rider => @id == rider.id).first()

pub fn follow_nearest(point: Vec2, reach: F32) -> Bool {
  everyone = sighting.find(world.subway, _ => true)
  nearest = everyone.min_by(it => (it.at - point).length()) else return false
  if (nearest.at - point).length() > reach { return false }
  follow(nearest)
  true
}

// Picks the latest to have come down to this line, who has most of their journey ahead.
pub fn follow_newcomer(line: LineId) {
  candidates = sighting.find(world.subway, _ => true).filter(it => it.line == line)
  if candidates.max_by(it => it.rider.id) is some(newest) { follow(newest) }
}

fn follow(chosen: Sighting) {
  @id = chosen.rider.id
  camera.begin_chase(chosen.at)
}

pub fn part() { @id = none }
