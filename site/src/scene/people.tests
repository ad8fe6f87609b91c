import ../rules/helpers { planner }
import ../rules/plan { WayId }

// The ways for which anyone stands out.
fn ways_in_demand(subway: Subway) -> List<WayId> {
  var found = List<WayId>()
  for stop in subway.plan.stops {
    for index in 0..stop.ways.size {
      id = WayId { line: stop.line, place: stop.place, index }
      pointed_at = Focus.on(subway.plan, id)
      var dots = in_stations(subway, pointed_at)
      for line in subway.lines {
        for train in line.trains { dots.append(aboard(line, train, pointed_at)) }
      }

      if dots.any(it => it.radius > 1) { found.push(id) }
    }
  }

  found
}

const exchange_stairs = WayId { line: :red, place: :exchange, index: 0 }

test "of two staircases, a rider only stands out for the one that they'll take" {
  var drawn = plan.opening()
  drawn.add_staircase(:red, :exchange)
  var subway = Subway(drawn)
  subway.enter(Rider { id: 0, weights: planner, destination: :exchange }, :alder_hill)
  expect ways_in_demand(subway) == [exchange_stairs]
}

test "a rider who has got off still stands out for their staircase" {
  var subway = Subway(plan.opening())
  subway.enter(Rider { id: 0, weights: planner, destination: :exchange }, :alder_hill)
  while subway.lines[0].platforms[3].leaving.is_empty() { subway.step(0.1) }
  expect ways_in_demand(subway) == [exchange_stairs]
}
