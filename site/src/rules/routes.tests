import random
import ./helpers { bound_for }
import ./opening

test "a rider stays on one line if it goes there" {
  routes = Routes.of(opening.layout())
  expect routes.leg(:red, :exchange, bound_for(:millfield))
    == Leg { heading: :back, gets_off_at: :millfield, leaves_by: :street }
  expect routes.first_line(:exchange, bound_for(:millfield)) == LineId.red
  expect routes.first_line(:exchange, bound_for(:weavers)) == LineId.green
}

test "a rider changes where it's quickest" {
  routes = Routes.of(opening.layout())
  expect routes.leg(:red, :alder_hill, bound_for(:university))
    == Leg { heading: :onward, gets_off_at: :exchange, leaves_by: :line(:green) }
  expect routes.leg(:red, :alder_hill, bound_for(:saltmarsh))
    == Leg { heading: :onward, gets_off_at: :union_square, leaves_by: :line(:blue) }
}

test "there's no route to where you are, or to a place with no station" {
  routes = Routes.of(opening.layout())
  expect routes.first_line(:exchange, bound_for(:exchange)) is none
  expect routes.first_line(:exchange, bound_for(:docks)) is none
}

// Spreads along the lines from a place, without any thought of time.
pub fn reachable(network: Plan, from: Place) -> Set<Place> {
  var found = Set.of([from])
  for _ in LineId.all {
    for line in LineId.all {
      stops = network.stops_of(line)
      if stops.any(stop => found.has(stop.place)) {
        for stop in stops { found.add(stop.place) }
      }
    }
  }

  found
}

fn arrives(routes: Routes, from: Place, to: Place) -> Bool {
  var line = routes.first_line(from, bound_for(to)) else return false
  var here = from
  for _ in 0..Place.all.size {
    leg = routes.leg(line, here, bound_for(to)) else return false
    here = leg.gets_off_at
    :line(next) = leg.leaves_by else return here == to
    line = next
  }

  false
}

test "following the legs reaches every place that the lines join up" (edits: List<plan.Edit>) {
  var network = opening.layout()
  for change in edits { plan.apply(edit network, change) }
  routes = Routes.of(network)
  for from in Place.all {
    joined = reachable(network, from)
    for to in Place.all {
      expect arrives(routes, from, to) == (to != from and joined.has(to))
    }
  }
}

// The least time to a place from each platform, by shortening journeys until none can be. A ride to
// the next station takes 2, and a change between two rides takes 3.
pub fn least_times(network: Plan, to: Place) -> Map<(LineId, Place), Int> {
  var times = Map<(LineId, Place), Int>()
  loop {
    before = copy times
    for line in LineId.all {
      places = network.stops_of(line).map(stop => stop.place)
      for i, start in places {
        for j, end in places {
          if i == j or start == to { continue }
          changes =
            LineId.all.filter(next => next != line).filter_map(next => times.get((next, end)))
          rest = if end == to { 0 } else { 3 + (changes.min() else continue) }
          time = 2 * (i - j).abs() + rest
          times[(line, start)] = min(time, times.get((line, start)) else time)
        }
      }
    }

    if times == before { return times }
  }
}

fn expect_quickest(network: Plan) {
  routes = Routes.of(network)
  for to in Place.all {
    times = least_times(network, to)
    for stop in network.stops {
      expect routes.time(stop.line, stop.place, to) == times.get((stop.line, stop.place))
      if routes.first_line(stop.place, bound_for(to)) is some(first)
          and times.get((stop.line, stop.place)) is some(time) {
        expect times[(first, stop.place)] <= time
      }
    }
  }
}

test "every journey is the quickest, whatever lines are drawn" (
  strokes: [[Place; 10]; 5],
  count: u8,
) {
  var network = Plan()
  for places in strokes[..count % 5 + 1] { plan.apply(edit network, :draw(places)) }
  expect_quickest(network)
}

test "a journey can take each of two winding lines twice" {
  var network = Plan()
  _ = network.open_line([
    :weavers, :union_square, :university, :stadium, :docks, :exchange, :foundry, :saltmarsh,
  ])
  _ = network.open_line([
    :cathedral, :weavers, :alder_hill, :northgate, :old_market, :orchard, :millfield, :beacon,
    :docks, :foundry, :union_square, :stadium,
  ])
  expect_quickest(network)
}

test "every journey is the quickest, however often long lines cross" (seed: u8) {
  var rng = random.new(seed)
  for count in [2, 2, 2, 2, 3] {
    var lines = List.filled(count, Place.all.reversed())
    for edit places in lines { rng.shuffle(edit places) }
    expect_quickest(plan.unsurveyed(lines))
  }
}
