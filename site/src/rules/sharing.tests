// How riders divide between lines that are equally quick.
import ./city { LineId, Place }
import ./helpers { planner }
import ./plan { Plan }
import ./rider { Rider }
import ./routes { least_times }
import ./sighting { Sighting }
import ./stop { Outlet }
import ./subway { Subway }

// Violet runs beside Red as far as Exchange.
fn with_relief_line() -> Plan {
  var drawn = plan.opening()
  _ = drawn.open_line([:alder_hill, :millfield, :union_square, :exchange]) catch _ {
    panic("it fits")
  }

  drawn
}

// Three hundred riders enter for one journey.
fn crowd(drawn: Plan, from: Place, to: Place) -> Subway {
  var subway = Subway(drawn)
  for id in 0..300 {
    expect subway.enter(Rider { id, weights: planner, destination: to }, from)
  }

  subway
}

fn everyone(subway: Subway) -> List<Sighting> { sighting.find(subway, _ => true) }

fn is_about_half(part: Int, whole: Int) -> Bool { 40 * whole <= 100 * part <= 60 * whole }

test "a relief line takes about half of those for whom it's as quick, and none of the others" {
  from = each(Place.alder_hill, Place.millfield)
  lines = everyone(crowd(with_relief_line(), from, :exchange)).map(seen => seen.line)
  for line in [LineId.red, :violet] { expect is_about_half(lines.count(it => it == line), 300) }
  expect everyone(crowd(with_relief_line(), from, :stadium)).all(seen => seen.line == :red)
}

// Each line that's as quick as any from the street, with each way off it that's as quick as any.
fn quickest_starts(drawn: Plan, from: Place, to: Place) -> Map<LineId, Set<Outlet>> {
  times = least_times(drawn, to)
  least = LineId.all.filter_map(line => times.get((line, from))).min() else return Map()
  var starts = Map<LineId, Set<Outlet>>()
  for line in LineId.all.filter(it => times.get((it, from)) == least) {
    places = drawn.stops_of(line).map(stop => stop.place)
    here = places.find(from) else panic("the line calls there")
    edit ways_off = starts.get_or_insert(line, Set())
    for index, place in places {
      ride = 2 * (index - here).abs()
      if place == to and ride == least { ways_off.add(:street) }
      for next in LineId.all.filter(it => it != line and index != here) {
        if times.get((next, place)) == least - ride - 3 { ways_off.add(:line(next)) }
      }
    }
  }

  starts
}

// The line that each of 1,500 riders goes down to, and the way that they mean to leave it.
fn starts_taken(drawn: Plan, from: Place, to: Place) -> List<(LineId, Outlet)> {
  empty = Subway(drawn)
  var taken = List<(LineId, Outlet)>()
  for first in 0..1500 by 30 {
    var subway = copy empty
    for id in first..first + 30 {
      expect subway.enter(Rider { id, weights: planner, destination: to }, from)
    }

    for seen in everyone(subway) {
      :walking_to_door(_, passenger) = seen.activity else panic("they've only just come")
      taken.push((seen.line, passenger.leg.leaves_by))
    }
  }

  taken
}

// Only these options are taken, and each is within ten in a hundred of an even share.
fn expect_even<T: Equal + Copy>(taken: [T], options: [T]) {
  expect taken.all(it => options.has(it))
  for option in options {
    share = 100 * taken.count(it => it == option) / taken.size
    expect (share - 100 / options.size).abs() <= 10
  }
}

test "whatever lines are drawn, riders divide evenly among the quickest, and take no other" (
  strokes: [[Place; 10]; 2],
  from: Place,
) {
  set_time_limit(120s)
  var drawn = plan.opening()
  for places in strokes { plan.apply(edit drawn, :draw(places)) }
  for to in Place.all {
    starts = quickest_starts(drawn, from, to)
    if starts.values().sum(ways_off => ways_off.size) < 2 { continue }
    taken = starts_taken(drawn, from, to)
    expect_even(taken.map(it => it.0), starts.keys())
    for line, ways_off in starts {
      expect_even(taken.filter(it => it.0 == line).map(it => it.1), ways_off.keys())
    }
  }
}
