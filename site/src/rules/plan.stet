// The subway as it's drawn: its lines, their cars and platforms, and the ways in and out of those.
import shading { Vec2 }
import ./car { CarSize }
import ./city { LineId, Place }
import ./sizes { platform_length }
import ./stop { Stop, Way, most_staircases }
import ./survey { Refusal }

// Names one staircase, or one end of a passage.
pub data WayId { line: LineId, place: Place, index: Int }

// Each line's stops are together, and in the order that its trains call at them.
pub type Plan {
  pub readonly stops: List<Stop> = [],
  car_sizes: [CarSize; LineId.all.size] = [CarSize.usual; LineId.all.size],
}
  // A color that has no line has usual cars, so that's what a newly drawn line gets.
  claim every line: LineId { @has_line(line) or @car_size(line) == :usual }
  claim every method except [flip_cars, close_line] { @car_sizes == old @car_sizes }

pub fn Plan.new() -> Plan { Plan {} }

pub fn Plan.stops_of(self, line: LineId) -> List<Stop> { @stops.filter(stop => stop.line == line) }

pub fn Plan.car_size(self, line: LineId) -> CarSize { @car_sizes[Int(line)] }

pub fn Plan.find(self, line: LineId, place: Place) -> Int? {
  @stops.find_where(stop => stop.line == line and stop.place == place)
}

pub fn Plan.stop(self, line: LineId, place: Place) -> read Stop? { @stops[try @find(line, place)] }

pub fn Plan.way(self, id: WayId) -> Way? { (try @stop(id.line, id.place)).ways.get(id.index) }

pub fn Plan.lines(self) -> List<LineId> { LineId.all.filter(line => @has_line(line)) }

pub fn Plan.has_line(self, line: LineId) -> Bool { @stops.any(stop => stop.line == line) }

pub fn Plan.serves(self, place: Place) -> Bool { @stops.any(stop => stop.place == place) }

pub fn Plan.spare_color(self) -> LineId? { LineId.all.first_where(line => not @has_line(line)) }

// Which lines call where, which is all that a route depends on.
pub fn Plan.calling_points(self) -> List<(LineId, Place)> {
  @stops.map(stop => (stop.line, stop.place))
}

// The two ends of the passage from one line to another, on the map.
pub fn Plan.passage(self, place: Place, from: LineId, to: LineId) -> (Vec2, Vec2)? {
  (try @mouth(place, from, to), try @mouth(place, to, from))
}

fn Plan.mouth(self, place: Place, on: LineId, toward: LineId) -> Vec2? {
  stop = try @stop(on, place)
  stop.position_of(try stop.ways.first_where(way => way.leads_to == :line(toward)))
}

// Builds a line through these places, with a passage to each line that it meets. If it's refused,
// nothing is built.
pub fn Plan.open_line(edit self, places: [Place]) -> LineId {
  claim if succeeds { @car_size(result) == :usual }

  line = @spare_color() else fail Refusal.no_colors_left
  for index, site in survey.sites_for(places, @stops) {
    var stop = Stop { line, place: places[index], site }
    for edit other in @stops {
      if other.place == stop.place { dig_passage(edit stop, edit other) }
    }

    stop.add_way(:street, usual_staircase(stop))
    @stops.push(stop)
  }

  line
}

// Each end begins at the part of its platform that's nearest the other platform.
fn dig_passage(edit a: Stop, edit b: Stop) {
  a.add_way(:line(b.line), a.site.from_map(b.site.center).x.to_int_clamped())
  b.add_way(:line(a.line), b.site.from_map(a.site.center).x.to_int_clamped())
}

// This only has to look as if each station was built by someone else.
fn usual_staircase(stop: Stop) -> Int {
  (Int(stop.place) * 37 + Int(stop.line) * 23) % platform_length
}

pub fn Plan.close_line(edit self, line: LineId) {
  claim every other: LineId {
    other == line or @car_size(other) == (old self).car_size(other)
  }

  @stops.retain(stop => stop.line != line)
  for edit stop in @stops { stop.ways.retain(way => way.leads_to != :line(line)) }
  @car_sizes[Int(line)] = :usual
}

pub fn Plan.flip_cars(edit self, line: LineId) {
  claim identical(@stops, old @stops)
  claim every other: LineId {
    (@car_size(other) != (old self).car_size(other)) == (other == line and @has_line(line))
  }

  if not @has_line(line) { return }
  @car_sizes[Int(line)] = if @car_size(line) == :usual { :small } else { :usual }
}

pub fn Plan.move_way(edit self, way: WayId, wanted: Int) {
  edit stop = @stops[@find(way.line, way.place) else return]
  if 0 <= way.index < stop.ways.size { stop.move_way(way.index, wanted) }
}

// The new staircase goes at the end that's farther from the old one.
pub fn Plan.add_staircase(edit self, line: LineId, place: Place) {
  edit stop = @stops[@find(line, place) else return]
  staircases = stop.exits(:street)
  if staircases.size >= most_staircases { return }
  stop.add_way(:street, if staircases[0] < platform_length / 2 { platform_length } else { 0 })
}

// Takes away the newer staircase, and never the only one.
pub fn Plan.remove_staircase(edit self, line: LineId, place: Place) {
  edit stop = @stops[@find(line, place) else return]
  if stop.exits(:street).size < 2 { return }
  _ = stop.ways.remove(stop.ways.find_last_where(way => way.leads_to == :street) else return)
}

// Riders take a platform's staircases in the order that they're listed, which is the order that
// they were built. This lists them along the platform, so plans that look the same also run the
// same.
pub fn Plan.without_history(self) -> Plan {
  claim every line: LineId { result.car_size(line) == @car_size(line) }

  Plan {
    ..self,
    stops: @stops.map(stop => Stop { ..stop, ways: stop.ways.sorted_by(way => way.at) }),
  }
}
