// What becomes of a rider whose journey needed a line that's closed.
import ./city { LineId, Place }
import ./helpers { bound_for }
import ./sighting { Sighting }
import ./stop { Outlet }
import ./subway { Subway }
import ./plan

fn name_of(way: Outlet) -> Str {
  if way is :line(line) { line.title } else { "the street" }
}

fn describe(seen: Sighting) -> Text {
  line = seen.line.title
  match seen.activity {
    :walking_to_door(place, _) | :waiting(place, _) => "queue for {line} at {place.title}"
    :riding(it) => "ride {line} to {it.leg.gets_off_at.title}"
    :leaving(place, way) => "leave {line} at {place.title} for {name_of(way)}"
    :crossing(place) => "cross to {line} at {place.title}"
  }
}

fn doing(subway: Subway) -> Text {
  [seen] = sighting.find(subway, _ => true) else return "counted out"
  describe(seen)
}

// Runs until the only rider is doing this.
fn run_to(edit subway: Subway, stage: Str) {
  for _ in 0..6000 {
    if doing(subway) != stage { subway.step(0.1) }
  }

  expect doing(subway) == stage
}

// What the only rider does from now until they're counted out.
fn rest_of_journey(take subway: Subway) -> List<Text> {
  var stages = List<Text>()
  for _ in 0..36000 {
    if subway.counted_out() == subway.entered { return stages }
    if stages.last() != doing(subway) { stages.push(doing(subway)) }
    subway.step(1.0 / 60.0)
  }

  panic("they never got out")
}

fn close(edit subway: Subway, line: LineId) {
  var drawn = copy subway.plan
  drawn.close_line(line)
  subway.follow(drawn)
}

fn aboard_red_for(destination: Place, changing_at: Place) -> Subway {
  var subway = Subway(plan.opening())
  expect subway.enter(bound_for(destination), :alder_hill)
  run_to(edit subway, "ride Red to {changing_at.title}")
  subway
}

test "a rider whose next line closes gets off as they meant to, and goes on by another route" {
  var subway = aboard_red_for(:foundry, :union_square)
  close(edit subway, :blue)
  expect rest_of_journey(subway) == [
    "ride Red to Union Square",
    "leave Red at Union Square for Blue",
    "queue for Red at Union Square",
    "ride Red to Exchange",
    "leave Red at Exchange for Green",
    "cross to Green at Exchange",
    "queue for Green at Exchange",
    "ride Green to Foundry",
    "leave Green at Foundry for the street",
  ]
}
