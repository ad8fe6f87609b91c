import ./city { Place }
import ./demand { Period, Temper }
import ./helpers { exchange_stairs, with_exits_well_placed, with_line }
import ./opening
import ./plan { Plan }

fn compare(before: Plan, now: Plan, period: Period = :morning, only: Temper? = none) -> Report {
  wanted = Trial { before, now, period, only }
  Report.on(wanted, Outcome.of(wanted.setup(before)), Outcome.of(wanted.setup(now)))
    else panic("they're its own outcomes")
}

fn both(report: Report, measure: Measure) -> (Int, Int) {
  Figure { before: some(before), now: some(now) } = report.figure(measure) else panic("it's a dash")
  (before, now)
}

fn change(report: Report, measure: Measure) -> Int {
  report.figure(measure).difference() else panic("it's a dash")
}

const overall: List<Measure> = [:set_out, :arrived, :gave_up, :no_route, :left_behind, :journey]

fn measures_of(report: Report, line: LineId) -> List<Measure> {
  shown = Trial {
    before: report.before.setup.layout,
    now: report.now.setup.layout,
    period: :morning,
  }

  [Measure.left_behind_on(line)] + shown.stretches(line).flat_map(stretch => {
    [Measure.stand(stretch)] + List.filled_by(5, car => Measure.load(stretch, car))
  })
}

fn opening_measures(report: Report) -> List<Measure> {
  [LineId.red, :blue, :green].flat_map(line => measures_of(report, line))
}

fn with_stairs_moved() -> Plan {
  var moved = opening.layout()
  moved.move_way(exchange_stairs, 76)
  moved
}

fn without(lines: [LineId]) -> Plan {
  var drawn = opening.layout()
  for line in lines { drawn.close_line(line) }
  drawn
}

test "the opening layout differs from itself in nothing" {
  report = compare(opening.layout(), opening.layout())
  for measure in overall + opening_measures(report) {
    expect change(report, measure) == 0 and measure.verdict(report.figure(measure)) is none
  }

  expect 3100 <= both(report, :set_out).0 <= 3500 and 1150 <= both(report, :no_route).0 <= 1450
  expect 60 <= both(report, :gave_up).0 <= 125 and 410 <= both(report, :journey).0 <= 470
  left_behind = both(report, :left_behind).0
  expect 400 <= left_behind <= 750 and 2 * both(report, :left_behind_on(:red)).0 > left_behind
  expect [LineId.red, :blue, :green].sum(it => both(report, :left_behind_on(it)).0) == left_behind
}

test "loners are seldom left behind" {
  (before, now) = both(compare(opening.layout(), opening.layout(), only: :loner), :left_behind)
  expect before == now and now < 40
}

test "moving the stairs at Exchange to the far end helps in the morning" {
  report = compare(opening.layout(), with_stairs_moved())
  expect change(report, :set_out) == 0 and change(report, :no_route) == 0
  (left, fewer_left) = both(report, :left_behind)
  expect left <= 2 * fewer_left and 10 * fewer_left <= 9 * left
  expect 5 * both(report, :gave_up).1 <= 4 * both(report, :gave_up).0
  expect change(report, :load(Stretch { line: :red, from: :alder_hill, to: :millfield }, 4)) >= 15
}

test "moving the stairs at Exchange to the far end doesn't help on match night" {
  (before, now) = both(compare(opening.layout(), with_stairs_moved(), period: :night), :left_behind)
  expect before > 0 and 100 * now >= 95 * before
}

test "swapping the layouts swaps every figure" {
  report = compare(opening.layout(), with_stairs_moved())
  swapped = compare(with_stairs_moved(), opening.layout())
  for measure in overall + opening_measures(report) {
    (before, now) = both(report, measure)
    expect both(swapped, measure) == (now, before)
  }
}

test "a line that meets no other carries its own riders, and changes nothing else" {
  report = compare(opening.layout(), with_line(opening.layout(), [:orchard, :docks]))
  expect 30 <= change(report, :arrived) <= 85
  expect change(report, :no_route) == -change(report, :arrived)
  for measure in opening_measures(report) + [:journey] { expect change(report, measure) == 0 }
  expect measures_of(report, :violet).size == 13
  for measure in measures_of(report, :violet) {
    expect report.figure(measure) is Figure { before: none, now: some(_) }
  }
}

test "closing a line strands its riders, which doesn't pass for speed" {
  report = compare(opening.layout(), without([:green]))
  expect change(report, :set_out) == 0 and 850 <= change(report, :no_route) <= 1100
  expect both(report, :gave_up).1 <= 10
  for measure in measures_of(report, :green) {
    expect report.figure(measure) is Figure { before: some(_), now: none }
  }

  var journeys = List<(Int, Int)>()
  for id, fate in report.now.fates {
    if (report.before.fates[id], fate) is (:arrived(was), :arrived(now)) {
      journeys.push((was, now))
    }
  }

  expect report.arrived_in_both().size == journeys.size < both(report, :arrived).1
  (before, now) = both(report, :journey)
  expect (F64(before) - F64(journeys.sum(it => it.0)) / F64(journeys.size)).abs() <= 0.5
  expect (F64(now) - F64(journeys.sum(it => it.1)) / F64(journeys.size)).abs() <= 0.5
}

test "with no lines, nobody has a route, and there's no average journey" {
  report = compare(opening.layout(), without([:red, :blue, :green]))
  expect both(report, :no_route).1 == both(report, :set_out).1
  expect report.figure(:journey) == Figure { before: none, now: none }
}

fn with_small_cars(take drawn: Plan, line: LineId) -> Plan {
  drawn.flip_cars(line)
  drawn
}

test "small cars on Red leave more of the same people behind" {
  report = compare(opening.layout(), with_small_cars(opening.layout(), :red))
  expect both(report, :set_out) == (3320, 3320) and both(report, :no_route) == (1311, 1311)
  expect both(report, :gave_up) == (83, 131) and both(report, :left_behind_on(:red)) == (426, 667)
  expect both(report, :load(Stretch { line: :red, from: :millfield, to: :union_square }, 0))
    == (163, 128)
}

test "small cars with well-placed stairs beat usual cars with bad ones" {
  now = with_exits_well_placed(with_small_cars(opening.layout(), :red))
  report = compare(opening.layout(), now)
  expect both(report, :gave_up) == (83, 6) and both(report, :left_behind_on(:red)) == (426, 203)
}

test "small cars leave some loners behind, but none gives up" {
  report = compare(opening.layout(), with_small_cars(opening.layout(), :red), only: :loner)
  expect both(report, :gave_up) == (0, 0) and both(report, :left_behind_on(:red)) == (1, 52)
}

test "small cars that never fill make no difference" {
  before = with_line(opening.layout(), [:orchard, :docks])
  report = compare(before, with_small_cars(before, :violet))
  for measure in overall + opening_measures(report) + measures_of(report, :violet) {
    expect change(report, measure) == 0
  }
}

test "a stretch's figures are the averages of the trains that left on it" {
  report = compare(opening.layout(), with_stairs_moved())
  for stretch, traffic in report.now.traffic {
    (totals, trains) = (traffic.totals, F64(traffic.totals.trains))
    expect (F64(both(report, :stand(stretch)).1) / 10 - totals.seconds / trains).abs() <= 0.0501
    for car, total in totals.loads {
      expect (F64(both(report, :load(stretch, car)).1) / 10 - F64(total) / trains).abs() <= 0.0501
    }
  }
}

test "a line that's drawn again from its other end keeps its stretches, and each car its place" {
  (before, now) = (
    with_line(opening.layout(), [:orchard, :docks]),
    with_line(opening.layout(), [:beacon, :docks, :orchard]),
  )
  stretches = Trial { before, now, period: :morning }.stretches(:violet)
  expect stretches.map(it => (it.from, it.to))
    == [(:beacon, :docks), (:docks, :beacon), (:docks, :orchard), (:orchard, :docks)]
  expect Trial { before: now, now: before, period: :morning }.stretches(:violet)
    == [stretches[3], stretches[2], stretches[0], stretches[1]]

  (alone, report) = (compare(before, before), compare(before, now))
  own = List.filled_by(5, car => both(alone, :load(stretches[3], car)).0)
  expect own != own.reversed()
  expect List.filled_by(5, car => both(report, :load(stretches[3], car)).0) == own.reversed()
}

// Every part of Red from either end, and lines that share none of it, or some of it each way.
fn other_reds() -> List<List<Place>> {
  red = opening.layout().stops_of(:red).map(stop => stop.place)
  var lines: List<List<Place>> = [
    [:stadium, :docks, :orchard],
    [:millfield, :alder_hill, :weavers, :foundry, :exchange, :old_market],
    [:millfield, :alder_hill, :weavers, :foundry, :exchange, :old_market, :stadium],
  ]

  for last in 1..red.size {
    for first in 0..last { lines.push(red[first..=last]) }
  }

  lines + lines.map(places => places.reversed())
}

fn row(report: Report, stretch: Stretch) -> List<Figure> {
  List.filled_by(5, car => report.figure(:load(stretch, car)))
}

test "Before's cars are turned on a line if most of what's shared comes the other way" {
  set_time_limit(5m)
  alone = compare(opening.layout(), opening.layout())
  red = opening.layout().stops_of(:red).map(stop => stop.place)
  for places in other_reds() {
    now = with_line(without([:red]), places)
    wanted = Trial { before: opening.layout(), now, period: :morning }
    report = Report.on(wanted, alone.before, Outcome.of(wanted.setup(now))) else panic("its own")
    steps = List
      .filled_by(places.size - 1, k => (red.find(places[k]), red.find(places[k + 1])))
      .filter_map(((from, to)) => (try to) - (try from))
    is_turned = steps.count(step => step == -1) > steps.count(step => step == 1)
    for stretch, _ in alone.before.traffic {
      own = row(alone, stretch).map(it => it.before)
      expect row(report, stretch).map(it => it.before)
        == if is_turned and stretch.line == :red { own.reversed() } else { own }
    }
  }
}

test Measure.verdict {
  :arrived, Figure { before: 5, now: 6 }                 => :better
  :arrived, Figure { before: 5, now: 4 }                 => :worse
  :gave_up, Figure { before: 5, now: 4 }                 => :better
  :no_route, Figure { before: 5, now: 6 }                => :worse
  :journey, Figure { before: 5, now: 5 }                 => none
  :left_behind_on(:red), Figure { before: 5, now: none } => none
}
