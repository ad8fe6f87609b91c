// One line's platform at one place, with its staircases and passages.
import shading { Vec2, vec2 }
import ./city { LineId, Place }
import ./site { Site }
import ./sizes { Along, platform_length }

// A staircase leads to the street, and a passage to another line's platform at the same place.
pub type Outlet = street | line(LineId)
pub data Way { leads_to: Outlet, at: Along }

// The two ends of a platform, named for the end of the line that each is nearer.
pub type End = start | end

pub const most_staircases = 2

// A way takes up this much of its platform.
pub const way_length = 8

pub data Stop { line: LineId, place: Place, site: Site, ways: List<Way> = [] }

pub fn Stop.exits(self, outlet: Outlet) -> List<Along> {
  claim every way in @ways { way.leads_to != outlet or result.has(way.at) }
  claim every at in result { @ways.has(Way { leads_to: outlet, at }) }

  @ways.filter(way => way.leads_to == outlet).map(way => way.at)
}

// Where the rider with this id comes onto the platform. Riders take the staircases in turn.
pub fn Stop.way_in(self, from: Outlet, id: Int) -> Along? {
  claim (result is none) == @exits(from).is_empty()
  claim if result is some(at) { @exits(from).has(at) }

  ways = @exits(from)
  if ways.is_empty() { return none }
  ways[id.floor_mod(ways.size)]
}

// Of two riders who enter one after the other, someone comes down each staircase.
pub proof fn every_staircase_is_used(stop: Stop, id: u32) {
  require stop.exits(:street).size <= most_staircases
  claim every at in stop.exits(:street) {
    stop.way_in(:street, id) == at or stop.way_in(:street, Int(id) + 1) == at
  }
}

pub fn Stop.nearest_way(self, outlet: Outlet, x: F32) -> Along? {
  @exits(outlet).min_by(at => (F32(at) - x).abs())
}

pub fn Stop.position_of(self, way: Way) -> Vec2 { @site.to_map(vec2(F32(way.at), 0)) }

// Puts a way as near to `wanted` as it fits.
pub fn Stop.add_way(edit self, leads_to: Outlet, wanted: Int) {
  @ways.push(Way { leads_to, at: nearest_room(@ways, wanted) })
}

// Moves a way as near to `wanted` as it fits, so one that's dragged hops over the others.
pub fn Stop.move_way(edit self, index: Int, wanted: Int) {
  @ways[index].at = nearest_room(@ways_but(index), wanted)
}

// The next spot where a way would fit, which may be beyond a neighbor. It's none at the last one.
pub fn Stop.next_room(self, index: Int, toward: End) -> Along? {
  (free, from) = (room_among(@ways_but(index)), @ways[index].at)
  match toward {
    :start => free.last_where(at => at < from)
    :end => free.first_where(at => at > from)
  }
}

fn Stop.ways_but(self, index: Int) -> List<Way> { @ways[..index] + @ways[index + 1..] }

// A platform has at most two staircases and two passages, and three of those can't fill it.
fn nearest_room(ways: [Way], wanted: Int) -> Along {
  room_among(ways).min_by(at => (at - wanted.clamp(0, platform_length)).abs())
    else panic("there's always room")
}

fn room_among(ways: [Way]) -> List<Along> {
  var free = List<Along>()
  for at in way_length / 2..=platform_length - way_length / 2 {
    if ways.all(way => (way.at - at).abs() >= way_length) { free.push(at) }
  }

  free
}
