// Two layouts' outcomes, set side by side.
import ./city { LineId }
import ./outcome { Fate, Outcome, Stretch }
import ./sizes { CarNumber, car_count }
import ./trial { Trial }

pub type Report { before: Outcome, now: Outcome }
  // Both layouts had the same crowd.
  claim @before.setup.period == @now.setup.period and @before.setup.only == @now.setup.only

// It's none unless these are the outcomes of this very trial, so old figures can't be reported.
pub fn Report.on(wanted: Trial, before: Outcome, now: Outcome) -> Report? {
  claim (result is not none)
    == (before.setup.layout == wanted.before
      and now.setup.layout == wanted.now
      and every it in [before.setup, now.setup] {
        it.period == wanted.period and it.only == wanted.only
      })

  claim if result is some(it) { identical(it.before, before) and identical(it.now, now) }

  if before.setup != wanted.setup(wanted.before) or now.setup != wanted.setup(wanted.now) {
    return none
  }

  Report { before, now }
}

// ## Figures

// A side is none if it has nothing to measure.
pub data Figure { before: Int?, now: Int? }

pub fn Figure.difference(self) -> Int? { (try @now) - (try @before) }

// A `journey`, a `load` and a `stand` are averages, in tenths of a second or of a rider.
pub type Measure =
  | set_out
  | arrived
  | gave_up
  | no_route
  | left_behind
  | left_behind_on(LineId)
  | journey
  | load(Stretch, car: CarNumber)
  | stand(Stretch)

pub fn Report.figure(self, measure: Measure) -> Figure {
  Figure { before: @read(@before, measure), now: @read(@now, measure) }
}

fn Report.read(self, side: Outcome, measure: Measure) -> Int? {
  match measure {
    :set_out => side.fates.size
    :arrived => side.fates.count(fate => fate is :arrived(_))
    :gave_up => side.fates.count(fate => fate == :gave_up)
    :no_route => side.fates.count(fate => fate == :no_route)
    :left_behind => side.left_behind.values().sum()
    :left_behind_on(line) => try side.left_behind.get(line)
    :journey => {
      ids = @arrived_in_both()
      average(ids.sum(id => ticks_of(side.fates[id])), ids.size)
    }
    :load(stretch, car) => {
      totals = (try side.traffic.get(stretch)).totals
      own = if @is_turned(side, stretch.line) { car_count - 1 - car } else { car }
      average(10 * totals.loads[own], totals.trains)
    }
    :stand(stretch) => {
      totals = (try side.traffic.get(stretch)).totals
      if totals.trains == 0 { return none }
      (10 * totals.seconds / F64(totals.trains)).round().to_int() else panic("a stop is short")
    }
  }
}

// Cars count from the start of their line, which Now may have at its other end. That's taken to be
// so if more than half of the stretches that it shares with this side come the other way.
fn Report.is_turned(self, side: Outcome, line: LineId) -> Bool {
  claim if identical(side, @now) { not result }

  shared = side.traffic.count((stretch, _) => stretch.line == line and @now.traffic.has(stretch))
  opposed = side.traffic.count((stretch, traffic) => {
    stretch.line == line
      and @now.traffic.get(stretch) is some(now)
      and now.heading != traffic.heading
  })

  2 * opposed > shared
}

// The riders whom the average journey covers, on both sides.
pub fn Report.arrived_in_both(self) -> List<Int> {
  claim every later in 1..result.size { result[later - 1] < result[later] }
  claim every id in result {
    @before.fates[id] is :arrived(_) and @now.fates[id] is :arrived(_)
  }

  claim every id, fate in @before.fates {
    if fate is :arrived(_) and @now.fates[id] is :arrived(_) { result.has(id) }
  }

  var ids = List<Int>()
  for id, fate in @before.fates {
    if fate is :arrived(_) and @now.fates[id] is :arrived(_) { ids.push(id) }
  }

  ids
}

fn ticks_of(fate: Fate) -> Int {
  if fate is :arrived(ticks) { ticks } else { panic("they arrived") }
}

fn average(total: Int, count: Int) -> Int? {
  if count == 0 { none } else { (2 * total + count) / (2 * count) }
}

test average {
  14, 4 => 4
  13, 4 => 3
  0, 0  => none
}

// In each layout, everyone who set out arrived, gave up or had no route. As many set out in both.
pub proof fn everyone_is_counted_once(report: Report) {
  spec (arrived, gave_up) = (report.figure(:arrived), report.figure(:gave_up))
  spec (no_route, set_out) = (report.figure(:no_route), report.figure(:set_out))
  claim set_out.before is not none and set_out.before == set_out.now
  claim set_out.now == (arrived.now else 0) + (gave_up.now else 0) + (no_route.now else 0)
  claim set_out.before
    == (arrived.before else 0) + (gave_up.before else 0) + (no_route.before else 0)
}

// The report itself favors neither side.
pub proof fn equal_outcomes_differ_in_nothing(report: Report, measure: Measure) {
  require identical(report.before, report.now)
  claim if report.figure(measure) returns figure { figure.before == figure.now }
}

// A column is the same car all down a line's rows. Now's are in the order of its own cars, and
// Before's are either all in the order of theirs, or all in the opposite one.
pub proof fn a_column_is_one_car(report: Report, a: Stretch, b: Stretch, car: CarNumber) {
  require a.line == b.line
  claim if report.figure(:load(a, car)) returns it { shows(it.now, report.now, a, car) }
  claim if report.figure(:load(a, car)) returns first
      and report.figure(:load(b, car)) returns second {
    any own in [car, car_count - 1 - car] {
      shows(first.before, report.before, a, own) and shows(second.before, report.before, b, own)
    }
  }
}

// Whether this is that car's average load on the stretch, to the nearest tenth of a rider.
spec fn shows(tenths: Int?, side: Outcome, stretch: Stretch, car: Int) -> Bool {
  totals = side.traffic.get(stretch)?.totals else return tenths is none
  if totals.trains == 0 { return tenths is none }
  tenths == (20 * totals.loads[car] + totals.trains) / (2 * totals.trains)
}

// ## Better and worse

pub type Verdict = better | worse

// A fuller car is neither, since it may have taken people from one that was packed.
pub fn Measure.verdict(self, figure: Figure) -> Verdict? {
  difference = try figure.difference()
  if difference == 0 or self is :set_out | :load(_, _) { return none }
  if (difference > 0) == (self == :arrived) { :better } else { :worse }
}
