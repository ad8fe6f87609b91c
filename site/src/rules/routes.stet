// The quickest ways from every platform to every place. They don't depend on where the stairs are.
import shading { random }
import ./city { LineId, Place }
import ./plan { Plan }
import ./rider { Rider }
import ./stop { Outlet }

// Journeys are measured in units of which a ride to the next station takes two.
const ride_time = 2
const change_time = 3

// A train that's going `onward` calls at a line's stops in order, and keeps to the right.
pub type Heading = onward | back

// One ride, and the way off the platform at its end.
pub data Leg { heading: Heading, gets_off_at: Place, leaves_by: Outlet }

// A ride only ends at the street if it ends at the destination.
pub spec fn Leg.suits(self, destination: Place) -> Bool {
  @leaves_by != :street or @gets_off_at == destination
}

// The equally quick rides to begin with. Each is left by a different way.
data Journey { firsts: List<Leg>, time: Int } where firsts.size > 0

// The keys are a line, a place on it, and a destination.
pub type Routes { journeys: Map<(LineId, Place, Place), Journey> = Map() }
  claim every key, journey in @journeys {
    every leg in journey.firsts { leg.suits(key.2) }
  }
  // Wherever a ride ends in a change, there's a journey on from there.
  claim every key, journey in @journeys {
    every leg in journey.firsts {
      if leg.leaves_by is :line(next) { @journeys.has((next, leg.gets_off_at, key.2)) }
    }
  }

// Any ride along a line is a route. So is a ride and then a change to a line that has one. Step by
// step, that covers every journey that the lines allow.
pub spec fn Routes.covers(self, points: [(LineId, Place)]) -> Bool {
  every (line, start) in points {
    every (other, end) in points { other != line or @builds_on(self, line, start, end) }
  }
}

// It has this ride, and each journey that goes on from there by a change to one of `known`.
spec fn Routes.builds_on(self, known: Routes, line: LineId, start: Place, end: Place) -> Bool {
  start == end
    or @has(line, start, end) and every next: LineId {
      every to: Place {
        next == line or to == start or not known.has(next, end, to) or @has(line, start, to)
      }
    }
}

spec fn Routes.includes(self, other: Routes) -> Bool {
  every key, _ in other.journeys { @journeys.has(key) }
}

pub fn Routes.of(plan: Plan) -> Routes {
  claim result.covers(plan.calling_points())

  var routes = Routes {}

  // Each round finds the journeys that take one more ride, until none is quicker or ties.
  loop {
    before = copy routes
    for done, line in LineId.all {
      invariant routes.includes(before)
      invariant every (it, start) in plan.calling_points() {
        every (other, end) in plan.calling_points() {
          other != it or Int(it) >= done or routes.builds_on(before, it, start, end)
        }
      }

      routes.try_line(line, plan.stops_of(line).map(stop => stop.place))
    }

    if routes == before { return routes }
  }
}

fn Routes.try_line(edit self, line: LineId, places: [Place]) {
  claim @includes(old self)
  claim every start in places {
    every end in places { @builds_on(old self, line, start, end) }
  }

  for from in 0..places.size {
    invariant @includes(old self)
    invariant every start in places[..from] {
      every end in places { @builds_on(old self, line, start, end) }
    }

    spec earlier = self
    for to in 0..places.size {
      invariant @includes(earlier)
      invariant every end in places[..to] { @builds_on(old self, line, places[from], end) }

      if to != from { @try_ride(line, places, from, to) }
    }
  }
}

// Considers the journeys that begin with this ride.
fn Routes.try_ride(edit self, line: LineId, places: [Place], from: Int, to: Int) {
  claim @includes(old self) and @builds_on(old self, line, places[from], places[to])

  heading: Heading = if to > from { :onward } else { :back }
  (start, end, time) = (places[from], places[to], (to - from).abs() * ride_time)
  leg = Leg { heading, gets_off_at: end, leaves_by: :street }
  @offer(line, start, end, leg, time)
  for done, next in LineId.all {
    invariant @includes(old self) and @has(line, start, end)
    invariant every other: LineId {
      every place: Place {
        Int(other) >= done
          or other == line
          or place == start
          or not (old self).has(other, end, place)
          or @has(line, start, place)
      }
    }

    spec earlier = self
    for seen, destination in Place.all {
      invariant @includes(earlier)
      invariant every place: Place {
        Int(place) >= seen
          or next == line
          or place == start
          or not (old self).has(next, end, place)
          or @has(line, start, place)
      }

      if next == line or destination == start { continue }
      rest = @time(next, end, destination) else continue
      first = Leg { ..leg, leaves_by: :line(next) }
      @offer(line, start, destination, first, time + change_time + rest)
    }
  }
}

fn Routes.offer(edit self, line: LineId, from: Place, to: Place, first: Leg, time: Int) {
  proved require first.suits(to)
  proved require if first.leaves_by is :line(next) { @journeys.has((next, first.gets_off_at, to)) }

  if edit @journeys.get((line, from, to)) is some(best) and best.time <= time {
    if best.time == time and best.firsts.all(leg => leg.leaves_by != first.leaves_by) {
      best.firsts.push(first)
    }
  } else {
    @journeys[(line, from, to)] = Journey { firsts: [first], time }
  }
}

fn Routes.time(self, line: LineId, from: Place, to: Place) -> Int? {
  @journeys.get((line, from, to))?.time
}

pub fn Routes.has(self, line: LineId, from: Place, to: Place) -> Bool {
  @journeys.has((line, from, to))
}

pub spec fn Routes.has_none(self, from: Place, to: Place) -> Bool {
  every line: LineId { not @journeys.has((line, from, to)) }
}

// Whether one of the quickest rides from this line's platform is left by this way.
pub spec fn Routes.allows(self, line: LineId, from: Place, to: Place, way_off: Outlet) -> Bool {
  @journeys.get((line, from, to)) is some(journey)
    and any leg in journey.firsts { leg.leaves_by == way_off }
}

// The ride to take from this line's platform. It's none if no train will help. A rider keeps to
// the way off that they `meant` to take, while that's among the quickest.
pub fn Routes.leg(self, line: LineId, from: Place, rider: Rider, meant: Outlet? = none) -> Leg? {
  claim (result is not none) == @has(line, from, rider.destination)
  claim if result is some(leg) {
    leg.suits(rider.destination) and @allows(line, from, rider.destination, leg.leaves_by)
  }

  claim if meant is some(way_off) and @allows(line, from, rider.destination, way_off) {
    result?.leaves_by == way_off
  }

  legs = (try @journeys.get((line, from, rider.destination))).firsts
  if legs.first_where(leg => leg.leaves_by == meant) is some(kept) { return kept }
  legs.min_by(leg => whim(rider, [Int(from), Int(line), number_of(leg.leaves_by)]))
}

// The line to take from a station, for someone who's in the street or is `on` a line's platform.
// They keep to the line that they `meant` to take, while that's among the quickest.
pub fn Routes.first_line(
  self,
  from: Place,
  rider: Rider,
  on: LineId? = none,
  meant: LineId? = none,
) -> LineId? {
  claim (result is none) == @has_none(from, rider.destination)
  claim if result is some(line) { @has(line, from, rider.destination) }

  least = try LineId.all.filter_map(line => @time_from(on, line, from, rider.destination)).min()
  quickest = LineId.all.filter(line => @time_from(on, line, from, rider.destination) == least)
  if meant is some(kept) and quickest.has(kept) { return kept }
  quickest.min_by(line => whim(rider, [Int(from), Int(line)]))
}

// Going to another line's platform counts as a change.
fn Routes.time_from(self, on: LineId?, line: LineId, from: Place, to: Place) -> Int? {
  time = try @time(line, from, to)
  if on is none or on == line { time } else { change_time + time }
}

// This breaks a tie. It's scrambled, so that which line a rider takes has nothing to do with which
// staircase they come down, or with how they break any other tie.
fn whim(rider: Rider, option: [Int]) -> F32 {
  var seed = rider.id
  for part in option { seed = seed * Place.all.size + part }
  random(seed)
}

fn number_of(outlet: Outlet) -> Int {
  if outlet is :line(line) { Int(line) } else { LineId.all.size }
}

// The routes before and after a change to the lines.
pub data Rerouting { before: Routes, after: Routes }

// Whether someone who means to leave a platform by this way needed a line that has closed. Nothing
// else can make the rest of their journey slower, or end it.
pub fn Rerouting.spoils(self, place: Place, way_off: Outlet, destination: Place) -> Bool {
  :line(next) = way_off else return false
  now = @after.time(next, place, destination) else return true
  @before.time(next, place, destination) is some(was) and was < now
}
