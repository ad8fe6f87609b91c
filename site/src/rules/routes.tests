test "a rider stays on one line if it goes there" {
  routes = Routes.of(plan.opening())
  expect routes.leg(:red, :exchange, :millfield)
    == Leg { heading: :back, gets_off_at: :millfield, leaves_by: :street }
  expect routes.first_line(:exchange, :millfield) == LineId.red
  expect routes.first_line(:exchange, :weavers) == LineId.green
}

test "a rider changes where it's quickest" {
  routes = Routes.of(plan.opening())
  expect routes.leg(:red, :alder_hill, :university)
    == Leg { heading: :onward, gets_off_at: :exchange, leaves_by: :line(:green) }
  expect routes.leg(:red, :alder_hill, :saltmarsh)
    == Leg { heading: :onward, gets_off_at: :union_square, leaves_by: :line(:blue) }
}

test "there's no route to where you are, or to a place with no station" {
  routes = Routes.of(plan.opening())
  expect routes.first_line(:exchange, :exchange) is none
  expect routes.first_line(:exchange, :docks) is none
}

// Spreads along the lines from a place, without any thought of time.
fn reachable(network: Plan, from: Place) -> Set<Place> {
  var found = Set.of([from])
  for _ in LineId.all {
    for line in LineId.all {
      stops = network.stops_of(line)
      if stops.any(stop => found.has(stop.place)) {
        for stop in stops { found.add(stop.place) }
      }
    }
  }

  found
}

fn arrives(routes: Routes, from: Place, to: Place) -> Bool {
  var line = routes.first_line(from, to) else return false
  var here = from
  for _ in 0..Place.all.size {
    leg = routes.leg(line, here, to) else return false
    here = leg.gets_off_at
    :line(next) = leg.leaves_by else return here == to
    line = next
  }

  false
}

test "following the legs reaches every place that the lines join up" (edits: List<plan.Edit>) {
  var network = plan.opening()
  for change in edits { plan.apply(edit network, change) }
  routes = Routes.of(network)
  for from in Place.all {
    joined = reachable(network, from)
    for to in Place.all {
      expect arrives(routes, from, to) == (to != from and joined.has(to))
    }
  }
}
