import shading { vec2 }
import ./draft { Draft }
import ./ground
import ./helpers { with_relief_line }
import ./opening
import ./site { Site }
import ./sizes { Along }
import ./stop { Outlet, way_length }

// Anything that a person can do to a plan. Few long lists of places make a line, so `draw` is a
// stroke that leaves out those that are refused.
pub type Edit =
  | open(List<Place>)
  | draw([Place; 10])
  | close(LineId)
  | flip_cars(LineId)
  | move(stop: u8, way: u8, to: i8)
  | add_staircase(stop: u8)
  | remove_staircase(stop: u8)

pub fn apply(edit plan: Plan, change: Edit) {
  match change {
    :open(places) => _ = plan.open_line(places) catch _ { return }
    :draw(places) => {
      var stroke = Draft.on(plan) else return
      for place in places { stroke.visit(plan, place) }
      if stroke.places.size >= 2 {
        _ = plan.open_line(stroke.places) catch _ { panic("the draft was surveyed") }
      }
    }
    :close(line) => plan.close_line(line)
    :flip_cars(line) => plan.flip_cars(line)
    :move(number, way, to) => {
      stop = numbered(plan, number) else return
      plan.move_way(WayId { line: stop.line, place: stop.place, index: way % 4 }, to)
    }
    :add_staircase(number) => {
      stop = numbered(plan, number) else return
      plan.add_staircase(stop.line, stop.place)
    }
    :remove_staircase(number) => {
      stop = numbered(plan, number) else return
      plan.remove_staircase(stop.line, stop.place)
    }
  }
}

// Lines through any places, with no thought of turns or room, which a route doesn't depend on.
pub fn unsurveyed(lines: [List<Place>]) -> Plan {
  var stops = List<Stop>()
  for number, places in lines {
    for place in places {
      site = Site { center: place.center(), axis: vec2(1, 0) }
      stops.push(Stop { line: LineId.all[number], place, site })
    }
  }

  Plan { stops }
}

fn numbered(plan: Plan, number: u8) -> Stop? {
  plan.stops.get(Int(number) % max(plan.stops.size, 1))
}

fn exits(plan: Plan, line: LineId, place: Place, outlet: Outlet) -> List<Along> {
  (plan.stop(line, place) else panic("the line calls there")).exits(outlet)
}

fn expect_sound(plan: Plan) {
  expect LineId.all.all(line => plan.has_line(line) or plan.car_size(line) == :usual)
  for line in plan.lines() {
    places = plan.stops_of(line).map(stop => stop.place)
    expect places.size >= 2 and Set.of(places).size == places.size
    for i in 2..places.size {
      (a, b, c) = (places[i - 2].center(), places[i - 1].center(), places[i].center())
      expect (b - a).normalize_or_zero().dot((c - b).normalize_or_zero()) > -0.5
    }
  }

  for i, stop in plan.stops {
    expect plan.stops.count(other => other.place == stop.place) <= 3
    expect 1 <= stop.exits(:street).size <= 2
    for line in LineId.all {
      meets = line != stop.line and plan.find(line, stop.place) is not none
      expect stop.exits(:line(line)).size == if meets { 1 } else { 0 }
    }

    for other in plan.stops[..i] { expect not stop.site.overlaps(other.site) }
    for k, way in stop.ways {
      expect stop.ways[..k].all(other => (other.at - way.at).abs() >= way_length)
    }
  }
}

test "after any edits, platforms and ways keep apart, and each has its stairs and passages" (
  edits: List<Edit>,
) {
  var plan = opening.layout()
  for change in edits {
    apply(edit plan, change)
    expect_sound(plan)
  }
}

// Whether README.md's limits allow this line.
fn is_allowed(plan: Plan, places: [Place]) -> Bool {
  for i in 2..places.size {
    (a, b, c) = (places[i - 2].center(), places[i - 1].center(), places[i].center())
    if (b - a).normalize_or_zero().dot((c - b).normalize_or_zero()) < -0.42 { return false }
  }

  plan.lines().size < 5
    and Set.of(places).size == places.size
    and places.all(place => plan.stops.count(stop => stop.place == place) < 3)
}

fn try_opening(take plan: Plan, places: [Place]) -> Plan? {
  _ = plan.open_line(places) catch _ { return none }
  plan
}

// The new line's platforms are clear of all others, and wholly on the map.
fn expect_opens_if_allowed(plan: Plan, places: [Place]) {
  opened = try_opening(plan, places)
  expect (opened is not none) == is_allowed(plan, places)
  stops = opened?.stops else return
  for i in plan.stops.size..stops.size {
    expect not stops[..i].any(other => other.site.overlaps(stops[i].site))
    for corner in [vec2(-2, -22), vec2(-2, 22), vec2(82, -22), vec2(82, 22)] {
      offset = stops[i].site.to_map(corner) - city.map_center
      expect (offset / (city.map_size / 2)).max_abs_component() <= 1
    }
  }
}

test "any two lines of two stations can be added, unless one would be a fourth at a place" {
  set_time_limit(5m)
  (start, from) = (opening.layout(), each(Place.all))
  for to in Place.all {
    expect_opens_if_allowed(start, [from, to])
    first = try_opening(start, [from, to]) else continue
    for a in Place.all {
      for b in Place.all { expect_opens_if_allowed(first, [a, b]) }
    }
  }
}

test "however many long lines there are, another is only refused by the limits on lines" (
  strokes: [[Place; 16]; 5],
  keeps_opening_lines: Bool,
) {
  set_time_limit(5m)
  var plan = if keeps_opening_lines { opening.layout() } else { Plan() }
  for stroke in strokes {
    var places: List<Place> = []
    for place in stroke {
      longer = places + [place]
      if longer.size >= 2 { expect_opens_if_allowed(plan, longer) }
      if is_allowed(plan, longer) { places = longer }
    }

    if places.size >= 2 { _ = plan.open_line(places) }
  }
}

test "a platform that has room near its place is built there, even in a crowd" {
  var plan = with_relief_line()
  _ = plan.open_line([:millfield, :alder_hill])
  expect plan.stops[15..].map(stop => stop.site.center)
    == [vec2(70, 130), vec2(242, 25), vec2(348, 220), vec2(545, 340), vec2(222, 165), vec2(120, 30)]
}

test "a new line takes the first spare color" {
  var plan = opening.layout()
  expect plan.open_line([:orchard, :cathedral, :docks]) == :violet
  plan.close_line(:blue)
  expect plan.open_line([:beacon, :old_market]) == :blue
  expect plan.open_line([:docks, :stadium]) == :silver
  expect plan.open_line([:weavers, :millfield]) fails Refusal.no_colors_left
  expect_sound(plan)
}

test "a line has small cars until it's flipped again or closed" {
  var plan = opening.layout()
  plan.flip_cars(:green)
  expect LineId.all.map(line => plan.car_size(line)) == [:usual, :usual, :small, :usual, :usual]
  expect plan.without_history().car_size(:green) == :small
  plan.flip_cars(:green)
  expect plan == opening.layout()
  plan.flip_cars(:green)
  plan.close_line(:green)
  expect plan.open_line([:orchard, :docks]) == :green and plan.car_size(:green) == :usual
}

test "a line that can't be built leaves the plan as it was" {
  var plan = opening.layout()
  expect plan.open_line([:docks]) fails Refusal.too_short
  expect plan.open_line([:docks, :docks]) fails Refusal.visited(:docks)
  expect plan.open_line([:orchard, :docks, :cathedral]) fails Refusal.too_sharp(:docks)
  expect plan == opening.layout()
}

test "a fourth line at a place is refused" {
  var plan = Plan()
  for other in [Place.orchard, :docks, :exchange] { _ = plan.open_line([:cathedral, other]) }
  expect plan.open_line([:cathedral, :foundry]) fails Refusal.too_many_lines(:cathedral)
}

test "a line that finds no ground isn't refused as a fourth line is" {
  var plan = Plan {
    stops: ground.all_the_ground().map(taken => Stop { line: :red, place: :beacon, site: taken }),
  }

  expect plan.open_line([:orchard, :docks]) fails Refusal.no_ground
}

test "a staircase stops at the end of its platform, and hops over another" {
  var plan = opening.layout()
  way = WayId { line: :red, place: :millfield, index: 0 }
  plan.move_way(way, -50)
  plan.add_staircase(:red, :millfield)
  expect exits(plan, :red, :millfield, :street) == [4, 76]
  plan.move_way(WayId { ..way, index: 1 }, 40)
  plan.move_way(way, 39)
  expect exits(plan, :red, :millfield, :street) == [32, 40]
  plan.move_way(way, 41)
  expect exits(plan, :red, :millfield, :street) == [48, 40]
}

test "wherever the ways are, a step goes to the next spot that a drag could reach" (
  spots: [Along; 4],
) {
  var stop = copy opening.layout().stops[0]
  stop.ways.clear()
  for at in spots { stop.add_way(:street, at) }
  from = stop.ways[0].at
  reached = List.filled_by(platform_length + 1, wanted => {
    var dragged = copy stop
    dragged.move_way(0, wanted)
    dragged.ways[0].at
  })

  expect stop.next_room(0, :start) == reached.filter(at => at < from).max()
  expect stop.next_room(0, :end) == reached.filter(at => at > from).min()
}

test "a second platform at the edge of town stays on the map" {
  var plan = opening.layout()
  line = plan.open_line([:weavers, :millfield, :northgate])
  expect plan.stops_of(line)[0].site.center.x >= 25
}
