// A trial runs two layouts on one crowd. Each gives an Outcome, and the two make a Report.
import ./city { LineId }
import ./demand { Period, Temper }
import ./outcome { Setup, Stretch }
import ./plan { Plan }

// There's one time of day and one kind of rider, and so one crowd.
pub data Trial { before: Plan, now: Plan, period: Period, only: Temper? = none }

pub fn Trial.setup(self, layout: Plan) -> Setup { Setup { layout, period: @period, only: @only } }

pub fn Trial.lines(self) -> List<LineId> {
  LineId.all.filter(line => @before.has_line(line) or @now.has_line(line))
}

// Now's stretches in order, and then those that only Before has.
pub fn Trial.stretches(self, line: LineId) -> List<Stretch> {
  now = stretches_in(@now, line)
  now + stretches_in(@before, line).filter(stretch => not now.has(stretch))
}

fn stretches_in(layout: Plan, line: LineId) -> List<Stretch> {
  places = layout.stops_of(line).map(stop => stop.place)
  var found = List<Stretch>()
  for index in 1..places.size {
    (near, far) = (places[index - 1], places[index])
    found.extend([Stretch { line, from: near, to: far }, Stretch { line, from: far, to: near }])
  }

  found
}
