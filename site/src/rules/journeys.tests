// Follows every rider from outside, and asks of each who disappears why they were counted out.
import ./city { LineId, Place }
import ./demand { Demand, Period }
import ./helpers { planner }
import ./plan { Edit }
import ./rider { Rider }
import ./routes { Heading, Routes }
import ./sighting { Sighting }
import ./stop { Outlet }
import ./subway { Subway }
import ./train { Train, expect_clear_doorways }

const tick: F32 = 0.25

type Ending = arrived | gave_up | lost_a_line

// `full_cars` is the audit's own count, for the platform that they're on.
data Diary {
  last_seen: Sighting,
  at_door_for: F32 = 0,
  full_cars: Int = 0,
  has_lost_a_line: Bool = false,
}

data Audit {
  subway: Subway = Subway(plan.opening()),
  diaries: Map<Int, Diary> = Map(),
  endings: List<Ending> = [],
}

// Finds everyone, and accounts for whoever is missing.
fn Audit.look(edit self) {
  everyone = sighting.find(@subway, _ => true)
  ids = Set.of(everyone.map(seen => seen.rider.id))
  census = @subway.census()
  expect ids.size == everyone.size and ids.size == census.in_stations + census.on_trains
  expect everyone.count(seen => seen.activity is :riding(_)) == census.on_trains

  for id, diary in @diaries {
    if not ids.has(id) { @endings.push(diary.ending()) }
  }

  @diaries.retain((id, _) => ids.has(id))
  for seen in everyone {
    if seen.activity is :walking_to_door(_, it) | :waiting(_, it) {
      far = @subway.plan.stop(seen.line, it.leg.gets_off_at) else panic("their line calls there")
      ways = far.ways.filter(way => way.leads_to == it.leg.leaves_by)
      expect it.choice.outlook.exits == ways.map(way => way.at)
    }

    @diaries.get_or_insert(seen.rider.id, Diary { last_seen: seen }).add(seen)
  }

  expect @endings.size == census.counted_out
}

fn Diary.add(edit self, seen: Sighting) {
  before = @last_seen
  expect seen.rider.destination == before.rider.destination
  expect seen.rider.weights == before.rider.weights
  if @full_cars == 3 { expect seen.activity is :leaving(_, :street) }
  if seen.activity is not :waiting(_, _) { @at_door_for = 0 }
  if seen.activity is :riding(now) {
    @full_cars = 0
    if before.activity is :waiting(_, then) | :riding(then) { expect now.choice == then.choice }
    expect not (before.activity is :walking_to_door(_, _))
  }

  @last_seen = seen
}

fn Diary.ending(self) -> Ending {
  if @last_seen.activity is :leaving(place, :street) {
    if place == @last_seen.rider.destination { return :arrived }
    if @full_cars == 3 { return :gave_up }
  }

  expect @has_lost_a_line
  :lost_a_line
}

fn Audit.step(edit self) {
  standing = @subway.lines.map(line => line.trains.map(train => {
    if train.dwell is none { none } else { some(line.call_of(train)) }
  }))

  for _, edit diary in @diaries { diary.at_door_for += tick }
  @subway.step(tick)
  for number, line in copy @subway.lines {
    for index, train in line.trains {
      ahead = line.trains[(index + 1) % line.trains.size]
      expect line.track.between(line.distance_of(train), line.distance_of(ahead)) > 90
      (at, going) = line.call_of(train)
      expect_clear_doorways(train, line.platforms[at], going)
      if standing[number][index] is some((stop, heading)) and train.dwell is none {
        @see_off(line.id, line.stops[stop].place, heading, train)
      }
    }
  }

  @look()
}

// The train carries nobody past their stop, and only a full car leaves someone who was there first.
fn Audit.see_off(edit self, line: LineId, place: Place, heading: Heading, train: Train) {
  expect train.cars.all(car => car.passengers.all(it => it.leg.gets_off_at != place))
  for _, edit diary in @diaries {
    :waiting(at, passenger) = diary.last_seen.activity else continue
    if diary.last_seen.line != line or at != place or passenger.leg.heading != heading { continue }
    if train.cars[passenger.choice.door / 2].load() == 18 {
      diary.full_cars += 1
    } else {
      expect diary.at_door_for <= train.stood
    }
  }
}

fn Audit.change(edit self, change: Edit) {
  if change is :close(closed) {
    routes = Routes.of(@subway.plan)
    for id, edit diary in @diaries {
      is_coming_from = @subway.crossings.any(it => it.rider.id == id and it.from == closed)
      if is_coming_from or lines_ahead(diary.last_seen, routes).has(closed) {
        diary.has_lost_a_line = true
      }
    }
  }

  var drawn = copy @subway.plan
  plan.apply(edit drawn, change)
  @subway.follow(drawn)
  @look()
}

// The line that they're on, and those that they mean to take.
fn lines_ahead(seen: Sighting, routes: Routes) -> List<LineId> {
  var lines: List<LineId> = [seen.line]
  var (place, way_on) = match seen.activity {
    :crossing(at) => (at, Outlet.line(seen.line))
    :walking_to_door(_, it) | :waiting(_, it) | :riding(it) =>
      (it.leg.gets_off_at, it.leg.leaves_by)
    :leaving(at, outlet) => (at, outlet)
  }

  while way_on is :line(line) {
    lines.push(line)
    leg = routes.leg(line, place, seen.rider) else break
    (place, way_on) = (leg.gets_off_at, leg.leaves_by)
  }

  lines
}

fn Audit.run_for(edit self, edit demand: Demand, seconds: Int) {
  for _ in 0..seconds * 4 {
    demand.step(edit @subway, tick)
    @step()
  }
}

// Lets nobody else in, and gives those inside ten minutes to get out.
fn Audit.empty(edit self) {
  for _ in 0..600 * 4 {
    if @diaries.size > 0 { @step() }
  }

  expect @endings.size == @subway.entered
}

test "with room on the trains, everyone is counted out at their own destination" {
  var audit = Audit {}
  from = each(Place.all.filter(place => audit.subway.plan.serves(place)))
  for id, destination in Place.all {
    audit.subway.enter(Rider { id, weights: planner, destination }, from)
  }

  audit.look()
  audit.empty()
  expect audit.endings == List.filled(11, Ending.arrived)
}

test "in the rush, whoever doesn't arrive has been left behind by three full cars" {
  set_time_limit(120s)
  var audit = Audit {}, demand = Demand(1)
  audit.run_for(edit demand, 150)
  audit.empty()
  expect audit.endings.has(:gave_up) and not audit.endings.has(:lost_a_line)
  expect audit.endings.count(it => it == :arrived) > audit.endings.size * 3 / 4
}

// Both staircases are by the second door, so at Millfield a full car empties and refills by it.
test "the longest stop that there can be lets everyone off, and fills the car again" {
  var audit = Audit {}, longest: F32 = 0
  audit.change(:move(1, 0, 12))
  audit.change(:move(2, 0, 12))
  for id in 0..72 {
    (from, destination) = if id < 18 {
      (Place.alder_hill, Place.millfield)
    } else {
      (Place.millfield, Place.union_square)
    }

    audit.subway.enter(Rider { id, weights: planner, destination }, from)
  }

  for _ in 0..90 * 4 {
    audit.step()
    for train in audit.subway.lines[0].trains { longest = max(longest, train.stood) }
  }

  audit.empty()
  expect 12 < longest < 12.6 and audit.endings.all(it => it == :arrived)
}

test "new lines and moved stairs cost nobody their journey" {
  set_time_limit(120s)
  var audit = Audit {}, demand = Demand(2)
  changes: List<Edit> = [
    :open([:alder_hill, :weavers, :saltmarsh, :orchard, :docks, :stadium]),
    :add_staircase(3),
    :open([:northgate, :university, :beacon, :old_market, :docks]),
    :move(3, 1, 70),
    :remove_staircase(3),
  ]

  for change in changes {
    audit.run_for(edit demand, 15)
    audit.change(change)
  }

  audit.empty()
  expect audit.subway.lines.size == 5 and not audit.endings.has(:lost_a_line)
}

test "a closed line only costs the journeys of those who needed it" {
  set_time_limit(120s)
  var audit = Audit {}, demand = Demand(3)
  audit.run_for(edit demand, 60)
  audit.change(:close(each(LineId.red, LineId.blue, LineId.green)))
  audit.empty()
  expect audit.endings.has(:lost_a_line)
}

test "through any edits, nobody is counted out without a cause" (
  seed: u8,
  period: Period,
  changes: [Edit; 4],
) {
  set_time_limit(120s)
  var audit = Audit {}, demand = Demand(seed)
  demand.begin(period)
  for change in changes {
    audit.run_for(edit demand, 10)
    audit.change(change)
  }

  audit.empty()
}
