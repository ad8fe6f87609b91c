// The whole subway in motion. Riders come in by `enter`, and are only ever lost to the turnstile.
import shading { Vec2 }
import ./city { LineId, Place }
import ./leaver { Ending }
import ./line { Line }
import ./plan { Plan }
import ./rider { Rider }
import ./routes { Rerouting, Routes }
import ./stop { Outlet, Stop }
import ./turnstile { Turnstile }

const passage_speed: F32 = 14

// Someone in the passage between two lines' platforms. `progress` runs from 0.0 to 1.0. They
// `must_plan` afresh at its far end if their journey needed a line that has closed.
pub data Crossing {
  rider: Rider,
  place: Place,
  from: LineId,
  to: LineId,
  progress: F32 = 0,
  must_plan: Bool = false,
}

pub type Subway {
  pub readonly plan: Plan = Plan(),
  routes: Routes = Routes.of(Plan()),
  pub readonly lines: List<Line> = [],
  pub readonly crossings: List<Crossing> = [],
  pub readonly entered: Int = 0,
  turnstile: Turnstile = Turnstile(),
}
  // Everyone who entered is in a station, on a train or counted out.
  claim @entered == @lines.sum(line => line.headcount()) + @crossings.size + @turnstile.count
  // Riders plan by routes that have every journey that the open lines allow.
  claim @routes.covers(@plan.calling_points())
  // No line runs twice.
  claim every i, a in @lines {
    every j, b in @lines { i == j or a.id != b.id }
  }
  // Each line keeps the cars that are drawn, but for two steps in the middle of `take_up`.
  claim every method except [reroute, open_or_revise] {
    if old @has_drawn_cars() { @has_drawn_cars() }
  }

pub fn Subway.new(plan: Plan) -> Subway {
  claim identical(result.plan, plan) and result.has_drawn_cars()

  var subway = Subway {}
  subway.take_up(plan)
  subway
}

pub fn Subway.counted_out(self) -> Int { @turnstile.count }

pub data Census {
  entered: Int,
  in_stations: Int,
  on_trains: Int,
  counted_out: Int,
  arrived: Int,
  gave_up: Int,
  cut_off: Int,
}

// This counts the people who are really there. The passages are part of their stations.
pub fn Subway.census(self) -> Census {
  claim result.entered == result.in_stations + result.on_trains + result.counted_out
  claim result.entered == @entered and result.counted_out == @turnstile.count
  claim result.counted_out == result.arrived + result.gave_up + result.cut_off
  claim result.arrived == @turnstile.arrived and result.gave_up == @turnstile.gave_up
  claim result.on_trains == @lines.sum(line => line.trains.sum(train => train.headcount()))

  var census = Census {
    entered: @entered,
    in_stations: @crossings.size,
    on_trains: 0,
    counted_out: @counted_out(),
    arrived: @turnstile.arrived,
    gave_up: @turnstile.gave_up,
    cut_off: @turnstile.cut_off,
  }

  for done, line in @lines {
    invariant census.in_stations + census.on_trains
      == @crossings.size + @lines[..done].sum(it => it.headcount())

    census.in_stations += line.in_stations()
    census.on_trains += line.on_trains()
  }

  census
}

pub fn Subway.line(self, id: LineId) -> read Line? { @lines[try @find(id)] }

pub spec fn Subway.runs(self, id: LineId) -> Bool {
  any line in @lines { line.id == id }
}

pub spec fn Subway.has_drawn_cars(self) -> Bool {
  every line in @lines { line.car_size == @plan.car_size(line.id) }
}

fn Subway.find(self, id: LineId) -> Int? { @lines.find_where(line => line.id == id) }

// Where someone in a passage is on the map. They keep to its right, and join that side gradually.
pub fn Subway.position_of(self, crossing: Crossing) -> Vec2? {
  (start, end) = try @plan.passage(crossing.place, crossing.from, crossing.to)
  aside = 1.2 * min(8 * min(crossing.progress, 1 - crossing.progress), 1)
  start.mix(end, crossing.progress) + (end - start).normalize_or_zero().perpendicular() * aside
}

// A rider comes down one of the staircases at a place, unless no train can get them there.
pub fn Subway.enter(edit self, take rider: Rider, place: Place) -> ignorable Bool {
  claim @entered == old @entered + (if result { 1 } else { 0 })
  claim @counted_out() == old @counted_out()

  id = @routes.first_line(place, rider) else return false
  if not emerge(edit @lines, @routes, rider, id, place, :street) { return false }
  @entered += 1
  true
}

// Whether a line is running, and has a platform at a place with a way in from there.
pub spec fn has_way_in(lines: [Line], id: LineId, place: Place, from: Outlet) -> Bool {
  number = lines.find_where(line => line.id == id) else return false
  index = lines[number].find(place) else return false
  not lines[number].stops[index].exits(from).is_empty()
}

// Brings a rider onto a platform from the street or a passage, if that's still there.
fn emerge(
  edit lines: List<Line>,
  routes: Routes,
  take rider: Rider,
  id: LineId,
  place: Place,
  from: Outlet,
  must_plan: Bool = false,
) -> Bool {
  claim lines.sum(line => line.headcount())
    == old lines.sum(line => line.headcount()) + (if result { 1 } else { 0 })
  claim result == has_way_in(old lines, id, place, from)
  claim result or identical(lines, old lines)
  claim lines.size == old lines.size
  claim every index, line in lines {
    line.id == (old lines)[index].id and identical(line.stops, (old lines)[index].stops)
  }

  // They step onto the right platform, by the way in that's theirs.
  claim before Line.admit(onto, number, newcomer, _, _) {
    onto.id == id
      and newcomer.id == rider.id
      and onto.stops.get(number) is some(stop)
      and stop.place == place
      and stop.way_in(from, rider.id) is some(at)
      and identical(newcomer.at.x, F32(at))
  }

  edit line = lines[lines.find_where(it => it.id == id) else return false]
  index = line.find(place) else return false
  way = line.stops[index].way_in(from, rider.id) else return false
  rider.at = Vec2 { x: F32(way), y: 0 }
  line.admit(index, rider, routes, must_plan: must_plan)
  true
}

// ## Changing the plan

// Rebuilds whatever the new plan has changed. Everyone on a line that's closed, or in one of its
// passages, is counted out, and anyone else who needed it plans afresh.
pub fn Subway.take_up(edit self, plan: Plan) {
  claim @entered == old @entered and identical(@plan, plan)

  // Whoever it counts out is cut off.
  claim @turnstile.arrived == old @turnstile.arrived
  claim @turnstile.gave_up == old @turnstile.gave_up

  // Each running line has the cars, platforms, stairs and passages that are drawn.
  claim @has_drawn_cars()
  claim every line in @lines { identical(line.stops, plan.stops_of(line.id)) }

  // Each line that's drawn is running.
  claim every id: LineId { plan.stops_of(id).size < 2 or @runs(id) }

  if plan.calling_points() != @plan.calling_points() { @reroute(plan) }
  @plan = plan
  for done, id in LineId.all {
    invariant every line in @lines {
      Int(line.id) >= done or identical(line.stops, plan.stops_of(line.id))
    }

    invariant every other: LineId {
      Int(other) >= done or plan.stops_of(other).size < 2 or @runs(other)
    }

    stops = plan.stops_of(id)
    @close_if_gone(id)
    if stops.size >= 2 { @open_or_revise(id, stops) }
  }

  for edit line in @lines { line.refit(plan.car_size(line.id)) }

  // This empties the passages that have gone now, since a paused subway has no next step.
  for index in reverse 0..@crossings.size { @step_crossing(index, 0) }
}

fn Subway.reroute(edit self, plan: Plan) {
  claim @entered == old @entered

  change = Rerouting { before: @routes, after: Routes.of(plan) }
  (@plan, @routes) = (plan, change.after)
  for edit line in @lines { line.hear(change) }
  for edit crossing in @crossings {
    if change.spoils(crossing.place, :line(crossing.to), crossing.rider.destination) {
      crossing.must_plan = true
    }
  }
}

fn Subway.close_if_gone(edit self, id: LineId) {
  claim @entered == old @entered and identical(@plan, old @plan)
  claim every line in @lines { line.id != id or line.has_same_track(@plan.stops_of(id)) }
  claim every other: LineId { other == id or @runs(other) == (old self).runs(other) }
  claim every line in @lines {
    any was in old @lines { identical(line, was) }
  }

  index = @find(id) else return
  if not @lines[index].has_same_track(@plan.stops_of(id)) {
    @turnstile.clear_line(@lines.remove(index), proof_only(@plan))
  }
}

fn Subway.open_or_revise(edit self, id: LineId, stops: [Stop]) {
  require stops.size >= 2
  proved require stops[0].line == id
  proved require every line in @lines { line.id != id or line.has_same_track(stops) }
  claim @entered == old @entered and identical(@plan, old @plan)
  claim every other: LineId { @runs(other) == (other == id or (old self).runs(other)) }
  claim every line in @lines {
    if line.id == id {
      identical(line.stops, stops)
    } else {
      any was in old @lines { identical(line, was) }
    }
  }

  claim before Line.revise(_, _, routes) { identical(routes, old @routes) }

  if @find(id) is some(index) {
    @lines[index].revise(stops, @routes)
  } else {
    @lines.push(Line(stops))
  }
}

// ## Time

// Someone has gone up the stairs.
pub data JourneyEnd { rider_id: Int, ending: Ending }

pub fn Subway.step(edit self, seconds: F32) -> ignorable List<JourneyEnd> {
  claim @entered == old @entered
  claim @turnstile.arrived == old @turnstile.arrived + result.count(it => it.ending == :arrived)
  claim @turnstile.gave_up == old @turnstile.gave_up + result.count(it => it.ending == :gave_up)

  var ended = List<JourneyEnd>()
  for index in 0..@lines.size { @step_line(index, seconds, edit ended) }
  for index in reverse 0..@crossings.size { @step_crossing(index, seconds) }
  ended
}

fn Subway.step_line(edit self, index: Int, seconds: F32, edit ended: List<JourneyEnd>) {
  claim @entered == old @entered
  claim before Line.guide_leavers(_, routes) { identical(routes, old @routes) }

  from = @lines[index].id
  gone = @lines[index].step(seconds)
  for done, leaver in gone {
    invariant @crossings.size + @turnstile.count == old (@crossings.size + @turnstile.count) + done

    match leaver.leaves_by {
      :street => {
        @turnstile.let_out(leaver)
        ended.push(JourneyEnd { rider_id: leaver.rider.id, ending: leaver.ending() })
      }
      :line(to) => @crossings.push(Crossing { rider: leaver.rider, place: leaver.place, from, to })
    }
  }

  @lines[index].guide_leavers(@routes)
}

// Someone whose passage is closed while they're in it is shown out to the street.
fn Subway.step_crossing(edit self, index: Int, seconds: F32) {
  claim @entered == old @entered and identical(@plan, old @plan)
  claim before emerge(_, routes, _, _, _, _, _) { identical(routes, old @routes) }

  edit crossing = @crossings[index]
  if @plan.passage(crossing.place, crossing.from, crossing.to) is some((start, end)) {
    crossing.progress += passage_speed * seconds / (end - start).length()
    if crossing.progress < 1 { return }
  }

  crossed = @crossings.swap_remove(index)
  if not emerge(
    edit @lines,
    @routes,
    crossed.rider,
    crossed.to,
    crossed.place,
    :line(crossed.from),
    must_plan: crossed.must_plan,
  ) {
    @turnstile.clear_passage(proof_only(crossed), proof_only(@lines))
  }
}
