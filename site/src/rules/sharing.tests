// How riders divide between lines that are equally quick.
import ./city { LineId, Place }
import ./helpers { planner }
import ./plan { Plan }
import ./rider { Rider }
import ./sighting { Sighting }
import ./subway { Subway }

// Violet runs beside Red as far as Exchange.
fn with_relief_line() -> Plan {
  var drawn = plan.opening()
  _ = drawn.open_line([:alder_hill, :millfield, :union_square, :exchange]) catch _ {
    panic("it fits")
  }

  drawn
}

// Three hundred riders enter for one journey.
fn crowd(drawn: Plan, from: Place, to: Place) -> Subway {
  var subway = Subway(drawn)
  for id in 0..300 {
    expect subway.enter(Rider { id, weights: planner, destination: to }, from)
  }

  subway
}

fn everyone(subway: Subway) -> List<Sighting> { sighting.find(subway, _ => true) }

fn is_about_half(part: Int, whole: Int) -> Bool { 40 * whole <= 100 * part <= 60 * whole }

test "a relief line takes about half of those for whom it's as quick, and none of the others" {
  from = each(Place.alder_hill, Place.millfield)
  lines = everyone(crowd(with_relief_line(), from, :exchange)).map(seen => seen.line)
  for line in [LineId.red, :violet] { expect is_about_half(lines.count(it => it == line), 300) }
  expect everyone(crowd(with_relief_line(), from, :stadium)).all(seen => seen.line == :red)
}
