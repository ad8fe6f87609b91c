// Follows every rider from outside, and asks of each who disappears why they were counted out.
import ./city { LineId, Place }
import ./demand { Demand, Period }
import ./helpers { full_at, planner }
import ./line { Line }
import ./opening
import ./plan { Edit, Plan }
import ./rider { Rider }
import ./routes { Heading, least_times, reachable }
import ./sighting { Sighting }
import ./stop { Outlet }
import ./subway { Subway }
import ./train { Train, expect_clear_doorways }

const tick: F32 = 0.25

type Ending = arrived | gave_up | lost_a_line | no_route

// `full_cars` is the audit's own count, for the platform that they're on. They `must_plan` from
// when a line that they needed is closed until they're next on a platform. They're
// `shut_out` if their door of the standing train has been seen shut, with its car full.
data Diary {
  last_seen: Sighting,
  at_door_for: F32 = 0,
  full_cars: Int = 0,
  shut_out: Bool = false,
  has_lost_a_line: Bool = false,
  must_plan: Bool = false,
  has_no_route: Bool = false,
}

// The slow model's least time to each destination, from each platform.
type Times = Map<Place, Map<(LineId, Place), Int>>

fn times_in(drawn: Plan) -> Times { Map.of(Place.all, to => (to, least_times(drawn, to))) }

data Audit {
  subway: Subway = Subway(opening.layout()),
  times: Times = times_in(opening.layout()),
  diaries: Map<Int, Diary> = Map(),
  endings: List<Ending> = [],
  flipped: Set<LineId> = Set(),
}

// Finds everyone, and accounts for whoever is missing.
fn Audit.look(edit self) {
  everyone = sighting.find(@subway, _ => true)
  ids = Set.of(everyone.map(seen => seen.rider.id))
  census = @subway.census()
  expect ids.size == everyone.size and ids.size == census.in_stations + census.on_trains
  expect everyone.count(seen => seen.activity is :riding(_)) == census.on_trains

  for id, diary in @diaries {
    if not ids.has(id) { @endings.push(diary.ending()) }
  }

  @diaries.retain((id, _) => ids.has(id))
  for seen in everyone {
    if seen.activity is :walking_to_door(_, it) | :waiting(_, it) {
      far = @subway.plan.stop(seen.line, it.leg.gets_off_at) else panic("their line calls there")
      ways = far.ways.filter(way => way.leads_to == it.leg.leaves_by)
      expect it.choice.outlook.exits == ways.map(way => way.at)
    }

    edit diary = @diaries.get_or_insert(seen.rider.id, Diary { last_seen: seen })
    if diary.must_plan and platform_under(seen) is some(place) {
      expect_quickest_from(place, seen, @subway.plan, @times[seen.rider.destination])
      (diary.must_plan, diary.has_no_route) = (false, seen.activity is :leaving(_, :street))
    } else {
      expect_same_course(diary, seen)
    }

    diary.add(seen)
  }

  expect @endings.size == census.counted_out
  expect @endings.count(it => it == :arrived) == census.arrived
  expect @endings.count(it => it == :gave_up) == census.gave_up
  expect @endings.count(it => it is :lost_a_line | :no_route) == census.cut_off
}

fn platform_under(seen: Sighting) -> Place? {
  match seen.activity {
    :walking_to_door(place, _) | :waiting(place, _) => place
    :leaving(place, _) if seen.rider.at.y.abs() <= 12 => place
    else => none
  }
}

// They take the quickest route by any line there, and only the stairs if the lines don't join up.
fn expect_quickest_from(
  place: Place,
  seen: Sighting,
  drawn: Plan,
  times: Map<(LineId, Place), Int>,
) {
  least = LineId.all
    .filter_map(line => {
      times.get((line, place)).map(time => time + if line == seen.line { 0 } else { 3 })
    })
    .min()

  match seen.activity {
    :leaving(_, :street) => expect not reachable(drawn, place).has(seen.rider.destination)
    :leaving(_, :line(next)) => {
      expect next != seen.line and drawn.has_line(next)
      expect 3 + times[(next, place)] == least
    }
    :walking_to_door(_, it) | :waiting(_, it) => {
      places = drawn.stops_of(seen.line).map(stop => stop.place)
      (from, to) = (places.find(place) else 99, places.find(it.leg.gets_off_at) else 99)
      rest = if it.leg.leaves_by is :line(next) { 3 + times[(next, places[to])] } else { 0 }
      expect 2 * (to - from).abs() + rest == least and (it.leg.heading == :onward) == (to > from)
    }
    else => panic("they're on a platform")
  }
}

// Whoever has no need to plan afresh only leaves a platform by the way that they meant to.
fn expect_same_course(diary: Diary, seen: Sighting) {
  match diary.last_seen.activity {
    :leaving(place, way) => match seen.activity {
      :crossing(_) => expect way == :line(seen.line)
      else => expect seen.activity == :leaving(place, way)
    }
    :riding(it) => if seen.activity is not :riding(_) {
      expect seen.activity == :leaving(it.leg.gets_off_at, it.leg.leaves_by)
    }
    else => expect seen.activity is not :leaving(_, _) or diary.full_cars == 3
  }
}

fn Diary.add(edit self, seen: Sighting) {
  before = @last_seen
  expect seen.rider.destination == before.rider.destination
  expect seen.rider.weights == before.rider.weights
  if @full_cars == 3 { expect seen.activity is :leaving(_, :street) }
  if seen.activity is not :waiting(_, _) { @at_door_for = 0 }
  if seen.activity is :crossing(_) { @full_cars = 0 }
  if seen.activity is :riding(now) {
    @full_cars = 0
    if before.activity is :waiting(_, then) | :riding(then) { expect now.choice == then.choice }
    expect not (before.activity is :walking_to_door(_, _))
  }

  @last_seen = seen
}

fn Diary.ending(self) -> Ending {
  if @has_lost_a_line { return :lost_a_line }
  if @last_seen.activity is :leaving(place, :street) {
    if place == @last_seen.rider.destination { return :arrived }
    if @full_cars == 3 { return :gave_up }
    if @has_no_route { return :no_route }
  }

  // Someone who was queueing beside the stairs can be up them within a tick.
  expect @last_seen.activity is :waiting(_, _) and @full_cars == 3
  :gave_up
}

fn Audit.step(edit self) {
  standing = @subway.lines.map(line => line.trains.map(train => {
    if train.dwell is none { none } else { some(line.call_of(train)) }
  }))

  for _, edit diary in @diaries { diary.at_door_for += tick }
  @subway.step(tick)
  for number, line in copy @subway.lines {
    for index, train in line.trains {
      ahead = line.trains[(index + 1) % line.trains.size]
      expect line.track.between(line.distance_of(train), line.distance_of(ahead)) > 90
      (at, going) = line.call_of(train)
      expect_clear_doorways(train, line.platforms[at], going)
      @look_in_cars(line, train)
      if standing[number][index] is some((stop, heading)) and train.dwell is none {
        @see_off(line.id, line.stops[stop].place, heading, train)
      }
    }
  }

  @look()
}

// Each car is its line's size unless its riders wouldn't fit, and then none of them is new.
fn Audit.look_in_cars(edit self, line: Line, train: Train) {
  capacity = full_at(@subway.plan, line.id)
  for car in train.cars {
    expect car.load() <= 18 and (car.size == :small) == (capacity == 14 and car.load() <= 14)
    for passenger in car.passengers[min(capacity, car.load())..] {
      expect @diaries[passenger.rider.id].last_seen.activity is :riding(_)
    }
  }

  // Only on a line whose switch has been flipped can a car gain room after it has shut a door.
  if not @flipped.has(line.id) { return }
  dwell = train.dwell else return
  (stop, heading) = line.call_of(train)
  for waiter in line.platforms[stop].waiting.filter(it => it.passenger.leg.heading == heading) {
    door = waiter.passenger.choice.door
    if not dwell.doors[door].is_open and train.cars[door / 2].load() >= capacity {
      if edit @diaries.get(waiter.passenger.rider.id) is some(diary) { diary.shut_out = true }
    }
  }
}

// The train carries nobody past their stop, and only a full car leaves someone who was there first.
fn Audit.see_off(edit self, line: LineId, place: Place, heading: Heading, train: Train) {
  expect train.cars.all(car => car.passengers.all(it => it.leg.gets_off_at != place))
  for _, edit diary in @diaries {
    :waiting(at, passenger) = diary.last_seen.activity else continue
    if diary.last_seen.line != line or at != place or passenger.leg.heading != heading { continue }
    if train.cars[passenger.choice.door / 2].load() >= full_at(@subway.plan, line) {
      diary.full_cars += 1
    } else {
      expect diary.at_door_for <= train.stood or diary.shut_out
    }

    diary.shut_out = false
  }
}

fn Audit.change(edit self, change: Edit) {
  var drawn = copy @subway.plan
  plan.apply(edit drawn, change)
  @take_up(drawn)
}

fn Audit.take_up(edit self, drawn: Plan) {
  after = if drawn.calling_points() == @subway.plan.calling_points() {
    copy @times
  } else {
    times_in(drawn)
  }

  for id, edit diary in @diaries {
    seen = diary.last_seen
    came_from = @subway.crossings.first_where(it => it.rider.id == id)?.from else seen.line
    diary.has_lost_a_line = not drawn.has_line(seen.line) or not drawn.has_line(came_from)
    next = next_platform(seen) else continue
    was = @times[seen.rider.destination].get(next) else continue
    if after[seen.rider.destination].get(next) is some(now) and now <= was { continue }
    diary.must_plan = true
  }

  for line in drawn.lines() {
    if drawn.car_size(line) != @subway.plan.car_size(line) { @flipped.add(line) }
  }

  lost = @diaries.count((_, diary) => diary.has_lost_a_line)
  counted_out = @subway.counted_out()
  @times = after
  @subway.take_up(drawn)
  expect @subway.counted_out() == counted_out + lost
  @look()
}

// The platform that they mean to change to.
fn next_platform(seen: Sighting) -> (LineId, Place)? {
  (place, way) = match seen.activity {
    :crossing(at) => (at, Outlet.line(seen.line))
    :walking_to_door(_, it) | :waiting(_, it) | :riding(it) =>
      (it.leg.gets_off_at, it.leg.leaves_by)
    :leaving(at, outlet) => (at, outlet)
  }

  :line(line) = way else return none
  (line, place)
}

fn Audit.watch_for(edit self, edit demand: Demand, seconds: Int) {
  for _ in 0..seconds * 4 {
    demand.step(edit @subway, tick)
    @step()
  }
}

// Lets nobody else in, and gives those inside ten minutes to get out.
fn Audit.empty(edit self) {
  for _ in 0..600 * 4 {
    if @diaries.size > 0 { @step() }
  }

  expect @endings.size == @subway.entered
}

test "with room on the trains, everyone is counted out at their own destination" {
  var audit = Audit {}
  from = each(Place.all.filter(place => audit.subway.plan.serves(place)))
  for id, destination in Place.all {
    audit.subway.enter(Rider { id, weights: planner, destination }, from)
  }

  audit.look()
  audit.empty()
  expect audit.endings == List.filled(11, Ending.arrived)
}

test "in the rush, whoever doesn't arrive has been left behind by three full cars" {
  set_time_limit(120s)
  var audit = Audit {}, demand = Demand(1)
  audit.watch_for(edit demand, 150)
  audit.empty()
  expect audit.endings.has(:gave_up) and audit.endings.all(it => it is :arrived | :gave_up)
  expect audit.endings.count(it => it == :arrived) > audit.endings.size * 3 / 4
}

// Both staircases are by the second door, so at Millfield a full car empties and refills by it.
test "the longest stop that there can be lets everyone off, and fills the car again" {
  var audit = Audit {}, longest: F32 = 0
  audit.change(:move(1, 0, 12))
  audit.change(:move(2, 0, 12))
  for id in 0..72 {
    (from, destination) = if id < 18 {
      (Place.alder_hill, Place.millfield)
    } else {
      (Place.millfield, Place.union_square)
    }

    audit.subway.enter(Rider { id, weights: planner, destination }, from)
  }

  for _ in 0..90 * 4 {
    audit.step()
    for train in audit.subway.lines[0].trains { longest = max(longest, train.stood) }
  }

  audit.empty()
  expect 12 < longest < 12.6 and audit.endings.all(it => it == :arrived)
}

test "new lines and moved stairs cost nobody their journey" {
  set_time_limit(120s)
  var audit = Audit {}, demand = Demand(2)
  changes: List<Edit> = [
    :open([:alder_hill, :weavers, :saltmarsh, :orchard, :docks, :stadium]),
    :add_staircase(3),
    :open([:northgate, :university, :beacon, :old_market, :docks]),
    :move(3, 1, 70),
    :remove_staircase(3),
  ]

  for change in changes {
    audit.watch_for(edit demand, 15)
    audit.change(change)
  }

  audit.empty()
  expect audit.subway.lines.size == 5 and audit.endings.all(it => it is :arrived | :gave_up)
}

test "a closed line only costs the journeys of those who needed it" {
  set_time_limit(120s)
  var audit = Audit {}, demand = Demand(3)
  audit.watch_for(edit demand, 60)
  audit.change(:close(each(LineId.red, LineId.blue, LineId.green)))
  audit.empty()
  expect audit.endings.has(:lost_a_line) and audit.endings.has(:no_route)
}

test "through any edits, nobody is counted out without a cause" (
  seed: u8,
  period: Period,
  changes: [Edit; 4],
) {
  set_time_limit(120s)
  var audit = Audit {}, demand = Demand(seed)
  demand.begin(period)
  for change in changes {
    audit.watch_for(edit demand, 10)
    audit.change(change)
  }

  audit.empty()
}

test "whenever Red's cars are flipped in the rush, none is overfilled and nobody is put off" (
  seed: u8,
  waits: [u8; 5],
) {
  set_time_limit(120s)
  var audit = Audit {}, demand = Demand(seed)
  audit.watch_for(edit demand, 30)
  for wait in waits {
    audit.watch_for(edit demand, wait % 12)
    audit.change(:flip_cars(:red))
  }

  audit.empty()
  expect audit.endings.all(it => it is :arrived | :gave_up)
}

test "someone may give up from the foot of the stairs" {
  set_time_limit(120s)
  var audit = Audit {}, demand = Demand(45)
  for change in [Edit.move(1, 0, 0), :move(0, 1, 0)] {
    audit.watch_for(edit demand, 10)
    audit.change(change)
  }

  audit.watch_for(edit demand, 20)
  audit.empty()
  expect audit.endings.has(:gave_up)
}

// Few generated edits close a line that others can stand in for, so this always does. Each turn
// closes a line, or undoes the last that was closed, and may be taken while paused.
data Turn { closes: LineId?, is_paused: Bool }

test "through any closing and undoing, whoever needed a line takes the quickest route that's left" (
  seed: u8,
  strokes: [[Place; 10]; 2],
  turns: [Turn; 3],
) {
  set_time_limit(120s)
  var audit = Audit {}, demand = Demand(seed), history = List<Plan>()
  for places in strokes { audit.change(:draw(places)) }
  audit.watch_for(edit demand, 25)
  for turn in turns {
    if turn.closes is some(line) {
      history.push(audit.subway.plan)
      audit.change(:close(line))
    } else if history.pop() is some(before) {
      audit.take_up(before)
    }

    if not turn.is_paused { audit.watch_for(edit demand, 3) }
  }

  audit.empty()
}
