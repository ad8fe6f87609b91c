// A line that's being drawn, a place at a time.
import ./city { LineId, Place }
import ./plan { Plan }
import ./stop { Stop }
import ./survey { Refusal }

// `stops` are the platforms that it would have. `refusal` is why the last place tried wasn't added.
pub type Draft {
  pub readonly line: LineId,
  pub readonly places: List<Place> = [],
  pub readonly stops: List<Stop> = [],
  pub readonly refusal: Refusal? = none,
}

pub fn Draft.on(plan: Plan) -> Draft? { Draft { line: try plan.spare_color() } }

// Adds a place to the end. Going back to the one before the end takes the end off instead.
pub fn Draft.visit(edit self, plan: Plan, place: Place) {
  if @places.last() == place { return }
  var places = @places
  if places.size >= 2 and places[places.size - 2] == place {
    _ = places.pop()
  } else {
    places.push(place)
  }

  stops = preview(plan, places) catch refusal {
    @refusal = refusal
    return
  }

  (@places, @stops, @refusal) = (places, stops, none)
}

fn preview(plan: Plan, places: [Place]) -> List<Stop> {
  if places.size == 1 {
    if survey.is_full(places[0], plan.stops) { fail Refusal.too_many_lines(places[0]) }
    return []
  }

  var built = copy plan
  line = built.open_line(places)
  built.stops_of(line)
}
