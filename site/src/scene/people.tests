import ../picking
import ../rules/choice { Weights }
import ../rules/city { Place }
import ../rules/helpers { exchange_stairs, planner }
import ../rules/opening
import ../rules/plan { WayId }
import ../rules/sighting
import ../rules/sizes { Along }

// The ways for which anyone stands out.
fn ways_in_demand(subway: Subway) -> List<WayId> {
  var found = List<WayId>()
  for stop in subway.plan.stops {
    for index in 0..stop.ways.size {
      id = WayId { line: stop.line, place: stop.place, index }
      pointed_at = Focus.on(subway.plan, id)
      var dots = in_stations(subway, pointed_at)
      for line in subway.lines {
        for train in line.trains { dots.append(aboard(line, train, pointed_at)) }
      }

      if dots.any(it => it.radius > 1) { found.push(id) }
    }
  }

  found
}

test "of two staircases, a rider only stands out for the one that they'll take" {
  var drawn = opening.layout()
  drawn.add_staircase(:red, :exchange)
  var subway = Subway(drawn)
  subway.enter(Rider { id: 0, weights: planner, destination: :exchange }, :alder_hill)
  expect ways_in_demand(subway) == [exchange_stairs]
}

test "a rider who has got off still stands out for their staircase" {
  var subway = Subway(opening.layout())
  subway.enter(Rider { id: 0, weights: planner, destination: :exchange }, :alder_hill)
  while subway.lines[0].platforms[3].leaving.is_empty() { subway.step(0.1) }
  expect ways_in_demand(subway) == [exchange_stairs]
}

// Follows the only rider until they've gone through a way, and returns the one that they were last
// seen beside.
fn next_way_taken(take subway: Subway) -> WayId? {
  var beside: WayId? = none
  while sighting.find(subway, _ => true) is [seen] and seen.activity is not :crossing(_) {
    beside = picking.way_at(subway.plan, seen.at, 4)
    subway.step(0.25)
  }

  beside
}

test "all through a journey, a rider stands out for the way that they really go on to take" (
  weights: Weights,
  stairs: [Along; 2],
) {
  set_time_limit(120s)
  destination = each(Place.millfield, Place.northgate)
  var drawn = opening.layout()
  line = (drawn.stops.first_where(stop => stop.place == destination) else panic("it's served")).line
  drawn.add_staircase(line, destination)
  for index, at in stairs {
    drawn.move_way(WayId { line, place: destination, index }, at)
  }

  var subway = Subway(drawn), stage = ""
  subway.enter(Rider { id: 0, weights, destination }, :alder_hill)
  while sighting.find(subway, _ => true) is [seen] {
    if sighting.stage(seen.activity) != stage and seen.activity is not :crossing(_) {
      expect ways_in_demand(subway) == [next_way_taken(subway) else panic("they leave by a way")]
    }

    stage = sighting.stage(seen.activity)
    subway.step(0.25)
  }
}
