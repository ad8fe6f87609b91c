// What someone who's on a platform does next.
import ./city { LineId, Place }
import ./leaver { Cause, may_go_out }
import ./rider { Rider, are_exits_for }
import ./routes { Leg, Routes }
import ./sizes { Along }
import ./stop { Outlet, Stop }

// A ride comes with where the ways out are at its end.
pub type Course = ride(Leg, List<Along>) | leave(Outlet, Cause)

// The line that someone meant to take from this station, and the way that they meant to leave a
// platform. They `must_plan` if their journey needed a line that has closed.
pub data Intent { line: LineId, way_off: Outlet?, must_plan: Bool }

// `stops` are those of the line whose platform they're on.
pub fn Course.of(
  stops: [Stop],
  here: Place,
  rider: Rider,
  intent: Intent,
  routes: Routes,
) -> Course {
  require stops.size > 0
  claim (result is :leave(:street, _)) == routes.has_none(here, rider.destination)
  claim if result is :leave(way, cause) { may_go_out(rider, here, cause) == (way == :street) }
  claim if result is :ride(leg, exits) {
    leg.suits(rider.destination) and are_exits_for(leg, exits, stops)
  }

  // They keep to their next line for as long as it's among the quickest.
  claim if result is :ride(leg, _) and intent.way_off is some(meant) {
    leg.leaves_by == meant or not routes.allows(stops[0].line, here, rider.destination, meant)
  }

  // Only a closure sends anyone away from a platform whose trains would get them there.
  claim intent.must_plan
    or not routes.has(stops[0].line, here, rider.destination)
    or result is :ride(_, _)

  line = stops[0].line
  if intent.must_plan or not routes.has(line, here, rider.destination) {
    best = routes.first_line(here, rider, on: line, meant: intent.line)
      else return :leave(:street, :no_route(proof_only(routes)))
    if best != line { return :leave(:line(best), :changing_lines) }
  }

  leg = routes.leg(line, here, rider, meant: intent.way_off) else panic("the line has a route")
  far = stops.first_where(stop => stop.place == leg.gets_off_at)
    else panic("a leg keeps to its line")
  :ride(leg, far.exits(leg.leaves_by))
}
