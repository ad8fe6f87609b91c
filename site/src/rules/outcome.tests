import ./helpers { full_at }
import ./opening
import ./plan { Edit, WayId }
import ./sighting { Sighting }

// What an onlooker saw of the trains that left on one stretch.
data Departures { loads: List<[Size; 5]> = [], stands: List<F32> = [] }

// A slow model of a trial. It runs the subway itself, reads none of its counts, and goes by who and
// what can be seen before and after each tick.
data Onlooker {
  fates: Map<Int, Fate> = Map(),
  left_behind: Map<LineId, Int> = Map(),
  departures: Map<Stretch, Departures> = Map(),
}

fn watch(setup: Setup) -> Onlooker {
  trips = crowd.draw(setup.period, setup.only)
  var subway = Subway(setup.layout.without_history()), onlooker = Onlooker {}, tick = 0
  while onlooker.fates.size < trips.size {
    for trip in trips.filter(it => it.tick == tick) {
      if not subway.enter(trip.rider, trip.from) { onlooker.fates[trip.rider.id] = :no_route }
    }

    (lines, inside) = (copy subway.lines, sighting.find(subway, _ => true))
    subway.step(0.1)
    tick += 1
    still_inside = Set.of(sighting.find(subway, _ => true).map(it => it.rider.id))
    for seen in inside.filter(it => not still_inside.has(it.rider.id)) {
      is_there = seen.activity == :leaving(seen.rider.destination, :street)
      onlooker.fates[seen.rider.id] = if is_there {
        :arrived(tick - trips[seen.rider.id].tick)
      } else {
        :gave_up
      }
    }

    for number, line in lines {
      onlooker.see_off(line, subway.lines[number], full_at(setup.layout, line.id), tick <= 1500)
    }
  }

  onlooker
}

fn Onlooker.see_off(edit self, was: Line, now: Line, capacity: Int, is_timed: Bool) {
  for index, train in now.trains {
    if was.trains[index].dwell is none or train.dwell is not none { continue }
    (stop, heading) = was.call_of(was.trains[index])
    @left_behind.get_or_insert(now.id, 0) += was.platforms[stop].waiting.count(waiter => {
      car = train.cars[waiter.passenger.choice.door / 2]
      waiter.in_place and waiter.passenger.leg.heading == heading and car.load() == capacity
    })

    (from, to) = (now.stops[stop].place, now.stops[now.call_of(train).0].place)
    if from == to or not is_timed { continue }
    edit seen = @departures.get_or_insert(Stretch { line: now.id, from, to }, Departures {})
    seen.loads.push(train.loads())
    seen.stands.push(train.stood)
  }
}

fn expect_as_watched(setup: Setup) {
  (outcome, onlooker) = (Outcome.of(setup), watch(setup))
  expect outcome.fates == List.filled_by(onlooker.fates.size, id => onlooker.fates[id])
  expect outcome.left_behind == onlooker.left_behind
  expect outcome.traffic.size == onlooker.departures.size
  for stretch, seen in onlooker.departures {
    totals = outcome.traffic[stretch].totals
    expect totals.trains == seen.loads.size
    expect totals.loads[..] == List.filled_by(5, car => seen.loads.sum(it => Int(it[car])))
    expect totals.seconds == seen.stands.sum(it => F64(it))
  }
}

test "the opening morning comes out as an onlooker would count it" {
  set_time_limit(120s)
  expect_as_watched(Setup { layout: opening.layout(), period: :morning })
}

test "any layout, at any time of day, comes out as an onlooker would count it" (
  edits: [Edit; 4],
  period: Period,
  only: Temper?,
) {
  set_time_limit(5m)
  var layout = opening.layout()
  for change in edits { plan.apply(edit layout, change) }
  expect_as_watched(Setup { layout, period, only })
}

test "a layout with small cars on some lines comes out as an onlooker would count it" {
  set_time_limit(120s)
  var layout = opening.layout()
  for line in [LineId.red, :green] { layout.flip_cars(line) }
  expect_as_watched(Setup { layout, period: :morning })
}

fn expect_same_outcome(a: Plan, b: Plan) {
  first = Outcome.of(Setup { layout: a, period: :morning })
  second = Outcome.of(Setup { layout: b, period: :morning })
  expect a != b and first == Outcome { ..second, setup: first.setup }
}

test "a trial comes out the same, whichever of two staircases was built first" {
  set_time_limit(120s)
  var built = opening.layout()
  built.add_staircase(:red, :alder_hill)
  var swapped = copy built
  for (index, at) in [(0, 40), (1, 12), (0, 76)] {
    swapped.move_way(WayId { line: :red, place: :alder_hill, index }, at)
  }

  expect_same_outcome(built, swapped)
}

test "a trial comes out the same, whichever of two lines was drawn first" {
  set_time_limit(120s)
  var built = opening.layout()
  for places in [[Place.orchard, :docks], [:beacon, :university]] { _ = built.open_line(places) }
  var redrawn = copy built
  redrawn.close_line(:violet)
  _ = redrawn.open_line([:orchard, :docks])
  expect_same_outcome(built, redrawn)
}

test "five long lines come out as an onlooker would count them" {
  set_time_limit(120s)
  lines: List<List<Place>> = [
    [:old_market, :saltmarsh, :weavers, :beacon, :stadium, :foundry, :alder_hill],
    [:saltmarsh, :exchange, :docks, :stadium, :old_market, :beacon, :northgate, :weavers, :orchard],
    [
      :millfield, :foundry, :cathedral, :northgate, :university, :exchange, :old_market, :stadium,
      :orchard,
    ],
    [:docks, :millfield, :alder_hill, :weavers, :foundry, :exchange, :university, :beacon],
    [:union_square, :alder_hill, :saltmarsh, :orchard, :northgate, :university],
  ]

  var layout = Plan()
  for places in lines { _ = layout.open_line(places) }
  expect_as_watched(Setup { layout, period: :night })
}
