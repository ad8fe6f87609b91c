// The quickest way from every platform to every place. It doesn't depend on where the stairs are.
import ./city { LineId, Place }
import ./plan { Plan }
import ./stop { Outlet }

// Journeys are measured in units of which a ride to the next station takes two.
const ride_time = 2
const change_time = 3

// A train that's going `onward` calls at a line's stops in order, and keeps to the right.
pub type Heading = onward | back

// One ride, and the way off the platform at its end.
pub data Leg { heading: Heading, gets_off_at: Place, leaves_by: Outlet }

// A ride only ends at the street if it ends at the destination.
pub spec fn Leg.suits(self, destination: Place) -> Bool {
  @leaves_by != :street or @gets_off_at == destination
}

data Journey { first: Leg, time: Int }

// The keys are a line, a place on it, and a destination.
pub type Routes { journeys: Map<(LineId, Place, Place), Journey> = Map() }
  claim every key, journey in @journeys { journey.first.suits(key.2) }
  // Wherever a ride ends in a change, there's a journey on from there.
  claim every key, journey in @journeys {
    if journey.first.leaves_by is :line(next) {
      @journeys.has((next, journey.first.gets_off_at, key.2))
    }
  }

pub fn Routes.of(plan: Plan) -> Routes {
  var routes = Routes {}

  // Each round finds the journeys that take one more ride, until none gets any quicker.
  loop {
    before = copy routes
    for line in plan.lines() {
      places = plan.stops_of(line).map(stop => stop.place)
      for from in 0..places.size {
        for to in 0..places.size {
          if to != from { routes.try_ride(line, places, from, to) }
        }
      }
    }

    if routes == before { return routes }
  }
}

// Considers the journeys that begin with this ride.
fn Routes.try_ride(edit self, line: LineId, places: [Place], from: Int, to: Int) {
  heading: Heading = if to > from { :onward } else { :back }
  (start, end, time) = (places[from], places[to], (to - from).abs() * ride_time)
  leg = Leg { heading, gets_off_at: end, leaves_by: :street }
  @offer(line, start, end, Journey { first: leg, time })
  for next in LineId.all {
    for destination in Place.all {
      if next == line or destination == start { continue }
      rest = @time(next, end, destination) else continue
      first = Leg { ..leg, leaves_by: :line(next) }
      @offer(line, start, destination, Journey { first, time: time + change_time + rest })
    }
  }
}

fn Routes.offer(edit self, line: LineId, from: Place, to: Place, journey: Journey) {
  proved require journey.first.suits(to)
  proved require if journey.first.leaves_by is :line(next) {
    @journeys.has((next, journey.first.gets_off_at, to))
  }

  if @time(line, from, to) is some(best) and best <= journey.time { return }
  @journeys[(line, from, to)] = journey
}

fn Routes.time(self, line: LineId, from: Place, to: Place) -> Int? {
  @journeys.get((line, from, to))?.time
}

// The ride to take from this line's platform. It's none if no train will help.
pub fn Routes.leg(self, line: LineId, from: Place, to: Place) -> Leg? {
  claim if result is some(leg) { leg.suits(to) }

  @journeys.get((line, from, to))?.first
}

// The line to go down to from the street.
pub fn Routes.first_line(self, from: Place, to: Place) -> LineId? {
  usable = LineId.all.filter(line => @time(line, from, to) is not none)
  usable.min_by(line => @time(line, from, to) else panic("it's usable"))
}
