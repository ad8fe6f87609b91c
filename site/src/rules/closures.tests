// What becomes of a rider whose journey needed a line that's closed.
import ./city { LineId, Place }
import ./helpers { bound_for, with_line }
import ./opening
import ./plan
import ./rider { Passenger }
import ./sighting { Sighting }
import ./stop { Outlet }
import ./subway { Subway }

fn name_of(way: Outlet) -> Str {
  if way is :line(line) { line.title } else { "the street" }
}

fn describe(seen: Sighting) -> Text {
  line = seen.line.title
  match seen.activity {
    :walking_to_door(place, _) | :waiting(place, _) => "queue for {line} at {place.title}"
    :riding(it) => "ride {line} to {it.leg.gets_off_at.title}"
    :leaving(place, way) => "leave {line} at {place.title} for {name_of(way)}"
    :crossing(place) => "cross to {line} at {place.title}"
  }
}

fn doing(subway: Subway) -> Text {
  [seen] = sighting.find(subway, _ => true) else return "counted out"
  describe(seen)
}

// Runs until the only rider is doing this.
fn run_to(edit subway: Subway, stage: Str) {
  for _ in 0..6000 {
    if doing(subway) != stage { subway.step(0.1) }
  }

  expect doing(subway) == stage
}

// What the only rider does from now until they're counted out.
fn rest_of_journey(take subway: Subway) -> List<Text> {
  var stages = List<Text>()
  for _ in 0..36000 {
    if subway.counted_out() == subway.entered { return stages }
    if stages.last() != doing(subway) { stages.push(doing(subway)) }
    subway.step(1.0 / 60.0)
  }

  panic("they never got out")
}

fn close(edit subway: Subway, line: LineId) {
  var drawn = copy subway.plan
  drawn.close_line(line)
  subway.take_up(drawn)
}

fn open(edit subway: Subway, places: [Place]) { subway.take_up(with_line(subway.plan, places)) }

fn aboard_red_for(destination: Place, changing_at: Place) -> Subway {
  var subway = Subway(opening.layout())
  expect subway.enter(bound_for(destination), :alder_hill)
  run_to(edit subway, "ride Red to {changing_at.title}")
  subway
}

test "a rider whose next line closes gets off as they meant to, and goes on by another route" {
  var subway = aboard_red_for(:foundry, :union_square)
  close(edit subway, :blue)
  expect rest_of_journey(subway) == [
    "ride Red to Union Square",
    "leave Red at Union Square for Blue",
    "queue for Red at Union Square",
    "ride Red to Exchange",
    "leave Red at Exchange for Green",
    "cross to Green at Exchange",
    "queue for Green at Exchange",
    "ride Green to Foundry",
    "leave Green at Foundry for the street",
  ]
}

fn waiting_at(subway: Subway, id: LineId, place: Place) -> List<Passenger> {
  line = subway.line(id) else panic("it's open")
  line.platforms[line.find(place) else panic("it calls there")].waiting.map(it => it.passenger)
}

test "a rider whose next line closes chooses a door from where they got off, for their new passage" {
  var drawn = opening.layout()
  drawn.move_way(plan.WayId { line: :red, place: :union_square, index: 1 }, 60)
  var subway = Subway(drawn)
  expect subway.enter(bound_for(:foundry), :alder_hill)
  run_to(edit subway, "ride Red to Union Square")
  close(edit subway, :blue)
  run_to(edit subway, "queue for Red at Union Square")
  [after] = waiting_at(subway, :red, :union_square) else panic("they're queueing")
  expect after.choice.outlook.standing_at == 60
  expect subway.plan.stop(:red, :exchange)?.exits(:line(:green)) == after.choice.outlook.exits
  expect after.choice.door == 0
}

const by_northgate: List<Text> = [
  "leave Red at Union Square for Blue",
  "cross to Blue at Union Square",
  "queue for Blue at Union Square",
  "ride Blue to Northgate",
  "leave Blue at Northgate for Violet",
  "cross to Violet at Northgate",
  "queue for Violet at Northgate",
  "ride Violet to University",
  "leave Violet at University for the street",
]

// Violet runs from Northgate to University, and one rider for University is waiting for Red at
// Union Square. From there, Blue is just as quick.
fn waiting_for_red() -> Subway {
  var empty = Subway(opening.layout())
  open(edit empty, [:northgate, :university])
  for id in 0..100 {
    var subway = copy empty
    expect subway.enter(bound_for(:university, id: id), :union_square)
    if doing(subway) == "queue for Red at Union Square" { return subway }
  }

  panic("half of them take Red")
}

test "someone who's waiting walks to another line's platform at once, if that's the way now" {
  var subway = waiting_for_red()
  close(edit subway, :green)
  expect rest_of_journey(subway) == by_northgate
}

test "someone who's aboard rides back the way that they came, if that's the way now" {
  var subway = waiting_for_red()
  run_to(edit subway, "ride Red to Exchange")
  close(edit subway, :green)
  expect rest_of_journey(subway)
    == [
      "ride Red to Exchange",
      "leave Red at Exchange for Green",
      "queue for Red at Exchange",
      "ride Red to Union Square",
    ] + by_northgate
}

test "someone with no route left rides to their stop, and takes the stairs there" {
  var subway = aboard_red_for(:cathedral, :exchange)
  close(edit subway, :green)
  expect rest_of_journey(subway) == [
    "ride Red to Exchange",
    "leave Red at Exchange for Green",
    "leave Red at Exchange for the street",
  ]
}

fn endings(subway: Subway) -> (Int, Int, Int) {
  census = subway.census()
  (census.arrived, census.gave_up, census.cut_off)
}

test "someone with no route left is cut off when they go up the stairs, and no sooner" {
  var subway = aboard_red_for(:cathedral, :exchange)
  close(edit subway, :green)
  run_to(edit subway, "leave Red at Exchange for the street")
  expect endings(subway) == (0, 0, 0)
  run_to(edit subway, "counted out")
  expect endings(subway) == (0, 0, 1)
}

test "someone whose line closes is cut off, even at the stairs of their own station" {
  var subway = aboard_red_for(:exchange, :exchange)
  run_to(edit subway, "leave Red at Exchange for the street")
  close(edit subway, :red)
  expect endings(subway) == (0, 0, 1)
}

test "someone who's making for the street carries on, though their line comes back" {
  var subway = aboard_red_for(:cathedral, :exchange)
  close(edit subway, :green)
  run_to(edit subway, "leave Red at Exchange for the street")
  subway.take_up(opening.layout())
  close(edit subway, :blue)
  expect rest_of_journey(subway) == ["leave Red at Exchange for the street"]
}

test "if the closure is undone, a rider changes as they first meant to" {
  var subway = aboard_red_for(:foundry, :union_square)
  untouched = rest_of_journey(subway)
  expect subway.enter(bound_for(:foundry, id: 1), :northgate)
  close(edit subway, :blue)
  subway.take_up(opening.layout())
  expect subway.counted_out() == 1
  expect rest_of_journey(subway) == untouched and untouched.has("ride Blue to Foundry")
}

test "someone who's walking to a passage that closes turns back at once" {
  var subway = aboard_red_for(:foundry, :union_square)
  run_to(edit subway, "leave Red at Union Square for Blue")
  for _ in 0..5 { subway.step(0.1) }
  close(edit subway, :blue)
  expect doing(subway) == "queue for Red at Union Square"
}

// From Alder Hill, the quickest way to Weavers is by Red, Blue and then Green.
test "someone in another passage plans at its far end, and may walk back through it" {
  var subway = aboard_red_for(:weavers, :union_square)
  open(edit subway, [:millfield, :weavers])
  run_to(edit subway, "cross to Blue at Union Square")
  close(edit subway, :green)
  expect rest_of_journey(subway)[..5] == [
    "cross to Blue at Union Square",
    "leave Blue at Union Square for Red",
    "cross to Red at Union Square",
    "queue for Red at Union Square",
    "ride Red to Millfield",
  ]
}

test "someone aboard plans by the lines that are open when they get off" {
  var subway = aboard_red_for(:weavers, :union_square)
  close(edit subway, :green)
  open(edit subway, [:union_square, :foundry, :weavers])
  expect rest_of_journey(subway).has("cross to Green at Union Square")
}

test "a quicker line sends nobody to its platform, even once a line that they don't need closes" {
  var subway = Subway(opening.layout())
  expect subway.enter(bound_for(:university), :alder_hill)
  before = waiting_at(subway, :red, :alder_hill)
  open(edit subway, [:alder_hill, :university])
  expect waiting_at(subway, :red, :alder_hill) == before
  close(edit subway, :blue)
  expect waiting_at(subway, :red, :alder_hill) == before
  close(edit subway, :green)
  expect doing(subway) == "leave Red at Alder Hill for Violet"
}

test "someone who plans afresh and chooses the same door keeps their place in its queue" {
  var subway = Subway(opening.layout())
  for id, to in [Place.foundry, :university] {
    expect subway.enter(bound_for(to, id: id), :alder_hill)
  }

  close(edit subway, :blue)
  queue = waiting_at(subway, :red, :alder_hill)
  expect queue.map(it => (it.rider.id, Int(it.choice.door))) == [(0, 0), (1, 0)]
  expect queue.all(it => it.leg.leaves_by == :line(:green))
}
