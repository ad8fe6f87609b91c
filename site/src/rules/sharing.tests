// How riders divide between lines that are equally quick.
import ./city { LineId, Place }
import ./demand { Demand }
import ./helpers { bound_for, run_with_demand, with_relief_line }
import ./opening
import ./plan { Plan, WayId }
import ./rider { Passenger }
import ./routes { least_times }
import ./sighting { Sighting }
import ./sizes { Along }
import ./stop { Outlet }
import ./subway { Subway }

// Three hundred riders enter for one journey.
fn crowd(drawn: Plan, from: Place, to: Place) -> Subway {
  var subway = Subway(drawn)
  for id in 0..300 { expect subway.enter(bound_for(to, id: id), from) }

  subway
}

fn everyone(subway: Subway) -> List<Sighting> { sighting.find(subway, _ => true) }

fn is_about_half(part: Int, whole: Int) -> Bool { 40 * whole <= 100 * part <= 60 * whole }

test "a relief line takes about half of those for whom it's as quick, and none of the others" {
  from = each(Place.alder_hill, Place.millfield)
  lines = everyone(crowd(with_relief_line(), from, :exchange)).map(seen => seen.line)
  for line in [LineId.red, :violet] { expect is_about_half(lines.count(it => it == line), 300) }
  expect everyone(crowd(with_relief_line(), from, :stadium)).all(seen => seen.line == :red)
}

test "riders for Exchange come down all four staircases at Alder Hill" {
  var drawn = with_relief_line()
  for line in [LineId.red, :violet] { drawn.add_staircase(line, :alder_hill) }
  came = everyone(crowd(drawn, :alder_hill, :exchange)).map(seen => (seen.line, seen.rider.at.x))
  stairs = drawn.stops
    .filter(stop => stop.place == :alder_hill)
    .flat_map(stop => { stop.exits(:street).map(at => (stop.line, F32(at))) })

  expect stairs.size == 4
  expect_even(came, stairs)
}

// Those who are waiting for Blue at Northgate, by their numbers.
fn at_northgate(subway: Subway) -> List<Passenger> {
  subway.lines[1].platforms[0].waiting.map(waiter => waiter.passenger).sorted_by(it => it.rider.id)
}

fn passage_to(drawn: Plan, line: LineId) -> List<Along> {
  (drawn.stop(:blue, :union_square) else panic("Blue calls there")).exits(:line(line))
}

test "about half change to each line at Union Square, by the passage that they chose a door for" {
  set_time_limit(120s)
  drawn = with_relief_line()
  var subway = Subway(drawn), meant = Map<Int, Outlet>(), taken = Map<Int, LineId>()
  for id in 0..300 {
    expect subway.enter(bound_for(:exchange, id: id), :northgate)
    passenger = at_northgate(subway).last() else panic("they've come down to Blue")
    :line(next) = passenger.leg.leaves_by else panic("they have to change")
    expect passenger.choice.outlook.exits == passage_to(drawn, next)
    meant[id] = :line(next)
    for _ in 0..(if id == 299 { 400 } else { 8 }) {
      subway.step(0.25)
      for crossing in subway.crossings {
        expect crossing.place == :union_square and meant[crossing.rider.id] == :line(crossing.to)
        taken[crossing.rider.id] = crossing.to
      }
    }
  }

  expect taken.size == 300
  expect_even(taken.values(), [:red, :violet])
}

test "dragging a passage moves those who are bound for it, and changes nobody's next line" {
  var drawn = with_relief_line(), subway = crowd(drawn, :northgate, :exchange)
  before = at_northgate(subway)
  drawn.move_way(WayId { line: :blue, place: :union_square, index: 2 }, 76)
  expect passage_to(drawn, :violet) == [76]
  subway.take_up(drawn)
  for id, now in at_northgate(subway) {
    expect now.leg == before[id].leg
    if now.leg.leaves_by == :line(:violet) {
      expect now.choice.outlook.exits == [76] and now.choice.door >= 8
    } else {
      expect now == before[id]
    }
  }
}

test "a rider keeps to their next line when one as quick opens, and leaves it for a quicker one" {
  var subway = crowd(opening.layout(), :northgate, :exchange)
  before = at_northgate(subway)
  subway.take_up(with_relief_line())
  expect at_northgate(subway) == before

  var drawn = opening.layout()
  subway = crowd(drawn, :northgate, :old_market)
  _ = drawn.open_line([:union_square, :old_market])
  subway.take_up(drawn)
  expect at_northgate(subway).count(it => it.leg.leaves_by == :line(:violet)) == 300
}

test "those who plan afresh divide evenly between two other platforms" {
  var drawn = opening.layout(), subway = crowd(drawn, :old_market, :university)
  for _ in 0..2 { _ = drawn.open_line([:old_market, :university]) }
  subway.take_up(drawn)
  drawn.close_line(:green)
  subway.take_up(drawn)
  expect_even(everyone(subway).map(seen => seen.activity), [
    :leaving(:old_market, :line(:violet)), :leaving(:old_market, :line(:silver)),
  ])
}

// How many Red and Violet leave behind each minute, two minutes into the page's morning.
fn left_behind(drawn: Plan, seed: Int) -> F32 {
  var subway = Subway(opening.layout()), demand = Demand(seed), sum: F32 = 0
  run_with_demand(edit subway, edit demand, 100s)
  demand.begin(:morning)
  subway.take_up(drawn)
  run_with_demand(edit subway, edit demand, 2m)
  for id in [LineId.red, :violet] { sum += subway.line(id)?.left_behind else 0 }
  sum
}

test "late in the morning, Red and its relief line leave fewer behind than Red alone" {
  set_time_limit(120s)
  seed = each(1, 2, 3)
  expect left_behind(with_relief_line(), seed) < left_behind(opening.layout(), seed)
}

// Each line that's as quick as any from the street, with each way off it that's as quick as any.
fn quickest_starts(drawn: Plan, from: Place, to: Place) -> Map<LineId, Set<Outlet>> {
  times = least_times(drawn, to)
  least = LineId.all.filter_map(line => times.get((line, from))).min() else return Map()
  var starts = Map<LineId, Set<Outlet>>()
  for line in LineId.all.filter(it => times.get((it, from)) == least) {
    places = drawn.stops_of(line).map(stop => stop.place)
    here = places.find(from) else panic("the line calls there")
    edit ways_off = starts.get_or_insert(line, Set())
    for index, place in places {
      ride = 2 * (index - here).abs()
      if place == to and ride == least { ways_off.add(:street) }
      for next in LineId.all.filter(it => it != line and index != here) {
        if times.get((next, place)) == least - ride - 3 { ways_off.add(:line(next)) }
      }
    }
  }

  starts
}

// The line that each of 1,500 riders goes down to, and the way that they mean to leave it.
fn starts_taken(drawn: Plan, from: Place, to: Place) -> List<(LineId, Outlet)> {
  empty = Subway(drawn)
  var taken = List<(LineId, Outlet)>()
  for first in 0..1500 by 30 {
    var subway = copy empty
    for id in first..first + 30 { expect subway.enter(bound_for(to, id: id), from) }

    for seen in everyone(subway) {
      :walking_to_door(_, passenger) = seen.activity else panic("they've only just come")
      taken.push((seen.line, passenger.leg.leaves_by))
    }
  }

  taken
}

// Only these options are taken, and each is within ten in a hundred of an even share.
fn expect_even<T: Equal + Copy>(taken: [T], options: [T]) {
  expect taken.all(it => options.has(it))
  for option in options {
    share = 100 * taken.count(it => it == option) / taken.size
    expect (share - 100 / options.size).abs() <= 10
  }
}

test "whatever lines are drawn, riders divide evenly among the quickest, and take no other" (
  strokes: [[Place; 10]; 2],
  from: Place,
) {
  set_time_limit(120s)
  var drawn = opening.layout()
  for places in strokes { plan.apply(edit drawn, :draw(places)) }
  for to in Place.all {
    starts = quickest_starts(drawn, from, to)
    if starts.values().sum(ways_off => ways_off.size) < 2 { continue }
    taken = starts_taken(drawn, from, to)
    expect_even(taken.map(it => it.0), starts.keys())
    for line, ways_off in starts {
      expect_even(taken.filter(it => it.0 == line).map(it => it.1), ways_off.keys())
    }
  }
}
