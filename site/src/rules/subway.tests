import ./car { CarSize }
import ./helpers { exchange_stairs, opening_subway, planner }
import ./opening
import ./plan { WayId }
import ./sighting

fn enter(edit subway: Subway, from: Place, to: Place) -> Bool {
  subway.enter(Rider { id: subway.entered, weights: planner, destination: to }, from)
}

fn run_with_no_newcomers(edit subway: Subway, seconds: Int) {
  for _ in 0..seconds * 10 { subway.step(0.1) }
}

fn counts(subway: Subway) -> (Int, Int, Int, Int) {
  census = subway.census()
  (census.entered, census.in_stations, census.on_trains, census.counted_out)
}

fn doors_chosen(subway: Subway) -> List<Int> {
  subway.lines[0].platforms[0].waiting.map(waiter => Int(waiter.passenger.choice.door))
}

test "a rider changes lines by the passage, and is counted out at their own station" {
  var subway = Subway(opening.layout()), seen = List<Text>()
  expect enter(edit subway, :alder_hill, :university)
  for _ in 0..1500 {
    for line in subway.lines {
      for platform in line.platforms.filter(it => it.waiting.size + it.leaving.size > 0) {
        seen.push("{line.id.title} {platform.place.title}")
      }
    }

    if subway.crossings.size > 0 { seen.push("passage") }
    subway.step(0.1)
  }

  expect Set.of(seen) == Set.of<Text>([
    "Red Alder Hill", "Red Exchange", "passage", "Green Exchange", "Green University",
  ])
  expect counts(subway) == (1, 0, 0, 1)
}

test "nobody enters for a place that the subway doesn't reach" {
  var subway = Subway(opening.layout())
  expect not enter(edit subway, :alder_hill, :docks) and not enter(edit subway, :docks, :exchange)
  expect counts(subway) == (0, 0, 0, 0)
}

test "moving a staircase moves those who are bound for it, and nobody else" {
  var drawn = opening.layout(), subway = Subway(drawn)
  expect enter(edit subway, :alder_hill, :old_market) and enter(edit subway, :alder_hill, :exchange)
  expect doors_chosen(subway) == [7, 1]
  drawn.move_way(exchange_stairs, 76)
  subway.take_up(drawn)
  expect doors_chosen(subway) == [7, 9]
}

test "with two staircases at the far end, a rider aims for the one that's handier from where they are" {
  var drawn = opening.layout()
  drawn.add_staircase(:red, :exchange)
  drawn.move_way(exchange_stairs, 12)
  expect drawn.stop(:red, :exchange)?.exits(:street) == [12, 76]
  (start, door) = each((4, 1), (40, 1), (50, 9), (76, 9))
  drawn.move_way(WayId { line: :red, place: :alder_hill, index: 0 }, start)
  var subway = Subway(drawn)
  expect enter(edit subway, :alder_hill, :exchange)
  expect doors_chosen(subway) == [door]
}

test "those who are waiting take up a second staircase, and give it up when it's taken away" {
  var drawn = opening.layout()
  drawn.move_way(WayId { line: :red, place: :alder_hill, index: 0 }, 70)
  var subway = Subway(drawn)
  expect enter(edit subway, :alder_hill, :exchange) and doors_chosen(subway) == [1]
  drawn.add_staircase(:red, :exchange)
  subway.take_up(drawn)
  expect doors_chosen(subway) == [9]
  drawn.remove_staircase(:red, :exchange)
  subway.take_up(drawn)
  expect doors_chosen(subway) == [1]
}

test "someone who's changing lines aims for the passage, and not for the stairs" {
  var drawn = opening.layout()
  drawn.move_way(WayId { line: :red, place: :exchange, index: 1 }, 52)
  var subway = Subway(drawn)
  expect enter(edit subway, :alder_hill, :university) and enter(edit subway, :alder_hill, :exchange)
  expect doors_chosen(subway) == [6, 1]
}

test "people come down each staircase in turn" {
  var drawn = opening.layout()
  drawn.add_staircase(:red, :alder_hill)
  var subway = Subway(drawn)
  for _ in 0..4 { expect enter(edit subway, :alder_hill, :stadium) }
  waiting = subway.lines[0].platforms[0].waiting
  expect waiting.map(waiter => waiter.passenger.rider.at.x) == [12, 76, 12, 76]
  expect waiting.map(waiter => waiter.passenger.choice.outlook.standing_at) == [12, 76, 12, 76]
}

test "someone who changes lines chooses their next door from the end of the passage" {
  var drawn = opening.layout()
  drawn.move_way(WayId { line: :green, place: :exchange, index: 0 }, 60)
  expect drawn.stop(:green, :exchange)?.exits(:line(:red)) == [60]
  var subway = Subway(drawn)
  expect enter(edit subway, :millfield, :university)
  while subway.lines[2].in_stations() == 0 and subway.counted_out() == 0 { subway.step(0.1) }
  outlook = subway.lines[2].platforms[3].waiting[0].passenger.choice.outlook
  expect outlook.standing_at == 60 and outlook.exits == [8]
}

test "closing a line counts out those on it, and sends others round another way" {
  var drawn = opening.layout(), subway = Subway(drawn)
  expect enter(edit subway, :northgate, :foundry) and enter(edit subway, :alder_hill, :foundry)
  drawn.close_line(:blue)
  subway.take_up(drawn)
  expect counts(subway) == (2, 1, 0, 1)
  expect subway.lines[0].platforms[0].waiting[0].passenger.leg.leaves_by == :line(:green)
}

test "closing either line empties the passage between them at once" {
  var drawn = opening.layout(), subway = Subway(drawn)
  expect enter(edit subway, :millfield, :university)
  while subway.crossings.is_empty() and subway.counted_out() == 0 { subway.step(0.1) }
  (closed, left) = each((LineId.red, 0), (LineId.green, 0), (LineId.blue, 1))
  drawn.close_line(closed)
  subway.take_up(drawn)
  expect counts(subway) == (1, left, 0, 1 - left)
}

fn everyone_inside(subway: Subway) -> List<Int> {
  var ids = subway.crossings.map(crossing => crossing.rider.id)
  for line in subway.lines {
    for platform in line.platforms {
      ids.append(platform.waiting.map(waiter => waiter.passenger.rider.id))
      ids.append(platform.leaving.map(leaver => leaver.rider.id))
    }

    for train in line.trains {
      for car in train.cars {
        ids.append(car.passengers.map(passenger => passenger.rider.id))
      }
    }
  }

  ids
}

test "through any edits nobody is in two places, and in the end everyone gets out" (
  edits: [plan.Edit; 6],
) {
  set_time_limit(120s)
  var drawn = opening.layout(), subway = Subway(drawn)
  for round, change in edits {
    for from in Place.all {
      for k in 1..4 {
        _ = enter(edit subway, from, Place.all[(Int(from) + round + 4 * k) % Place.all.size])
      }
    }

    for _ in 0..40 { subway.step(0.25) }
    plan.apply(edit drawn, change)
    subway.take_up(drawn)
    expect Set.of(everyone_inside(subway)).size == subway.entered - subway.counted_out()
  }

  for _ in 0..4000 {
    if subway.counted_out() < subway.entered { subway.step(0.25) }
  }

  expect counts(subway) == (subway.entered, 0, 0, subway.entered)
}

test "nudging a staircase doesn't unsettle someone whose door is still the best" {
  var drawn = opening.layout(), subway = Subway(drawn)
  expect enter(edit subway, :alder_hill, :exchange)
  run_with_no_newcomers(edit subway, 2)
  drawn.move_way(exchange_stairs, 13)
  subway.take_up(drawn)
  waiter = subway.lines[0].platforms[0].waiting[0]
  expect waiter.in_place and waiter.passenger.choice.outlook.exits == [13]
}

test "nudging a staircase costs nobody their place in a queue" {
  var drawn = opening.layout()
  drawn.move_way(WayId { line: :red, place: :millfield, index: 0 }, 12)
  var subway = Subway(drawn)
  expect enter(edit subway, :alder_hill, :exchange) and enter(edit subway, :alder_hill, :millfield)
  drawn.move_way(exchange_stairs, 13)
  subway.take_up(drawn)
  expect doors_chosen(subway) == [1, 1]
  expect subway.lines[0].platforms[0].waiting.map(waiter => waiter.passenger.rider.id) == [0, 1]
}

test "someone whose staircase is moved sees the others who are bound for it" {
  var drawn = opening.layout(), subway = Subway(drawn)
  for _ in 0..5 { expect enter(edit subway, :alder_hill, :exchange) }
  drawn.move_way(exchange_stairs, 13)
  subway.take_up(drawn)
  waiting = subway.lines[0].platforms[0].waiting
  expect waiting.map(it => Int(it.passenger.choice.outlook.crowding[1])) == [8, 8, 8, 8, 8]
}

fn loads_and_sizes(subway: Subway, line: LineId) -> List<(Int, CarSize)> {
  trains = (subway.line(line) else panic("it's running")).trains
  trains.flat_map(train => train.cars.map(car => (Int(car.load()), car.size)))
}

test "a flip in the rush moves nobody, waits for the cars that are too full, and can be taken back" {
  var drawn = opening.layout(), subway = opening_subway(), before = copy subway
  drawn.flip_cars(:red)
  subway.take_up(drawn)
  cars = loads_and_sizes(subway, :red)
  expect cars.any(it => it.0 > 14) and cars.all(it => (it.1 == :small) == (it.0 <= 14))
  expect sighting.find(subway, _ => true) == sighting.find(before, _ => true)
  for other in [1, 2] {
    expect subway.lines[other].trains == before.lines[other].trains
  }

  var undone = copy subway
  undone.take_up(opening.layout())
  run_with_no_newcomers(edit undone, 20)
  run_with_no_newcomers(edit before, 20)
  expect sighting.find(undone, _ => true) == sighting.find(before, _ => true)

  run_with_no_newcomers(edit subway, 45)
  expect loads_and_sizes(subway, :red).all(it => it.0 <= 14 and it.1 == :small)
}
