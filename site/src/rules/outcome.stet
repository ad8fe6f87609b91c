// One layout's half of a trial. It starts empty, takes in a crowd, and runs until everyone is out.
import ./city { LineId, Place }
import ./crowd { Trip, setting_out_ticks, tick_seconds }
import ./demand { Period, Temper }
import ./departure { Totals }
import ./line { Line }
import ./plan { Plan }
import ./routes { Heading }
import ./subway { Subway }

// All that an outcome depends on.
pub data Setup { layout: Plan, period: Period, only: Temper? = none }

// A journey is timed from coming down the stairs to going up them.
pub type Fate = arrived(ticks: Int) | gave_up | no_route

// The ride from one station to the next.
pub data Stretch { line: LineId, from: Place, to: Place }

// The trains that left on a stretch while people were setting out.
pub data Traffic { heading: Heading, totals: Totals }

// There's a fate for each of the crowd, in their order. `left_behind` is for the whole trial.
pub type Outcome {
  pub readonly setup: Setup,
  pub readonly fates: List<Fate>,
  pub readonly left_behind: Map<LineId, Int>,
  pub readonly traffic: Map<Stretch, Traffic>,
}
  claim @fates.size == crowd.draw(@setup.period, @setup.only).size

pub fn Outcome.of(setup: Setup) -> Outcome {
  claim identical(result.setup, setup)

  // The layout has no say in who's in the crowd.
  claim before Run.new(layout, trips) {
    identical(layout, setup.layout) and identical(trips, crowd.draw(setup.period, setup.only))
  }

  var run = Run(setup.layout, crowd.draw(setup.period, setup.only))
  while run.ticks < setting_out_ticks { run.tick() }
  traffic = traffic_so_far(run.subway)
  while run.subway.counted_out() < run.subway.entered { run.tick() }
  Outcome {
    setup,
    fates: run.fates.map(fate => fate else panic("everyone is out")),
    left_behind: Map.of(run.subway.lines, line => (line.id, times_left_behind(line))),
    traffic,
  }
}

// The first `begun` of the trips have begun. A trip has no fate until it's over.
type Run { subway: Subway, trips: List<Trip>, fates: List<Fate?>, begun: Int = 0, ticks: Int = 0 }
  claim every method {
    @fates.size == old @fates.size and identical(@trips, old @trips)
  }

fn Run.new(layout: Plan, take trips: List<Trip>) -> Run {
  claim identical(result.trips, trips)
  claim every line in result.subway.lines { line.car_size == layout.car_size(line.id) }

  Run { subway: Subway(layout.without_history()), fates: List.filled(trips.size, none), trips }
}

fn Run.tick(edit self) {
  // Only the crowd come down the stairs, each at their own place and moment.
  claim before Subway.enter(_, rider, from) {
    any trip in old @trips {
      identical(trip.rider, rider) and trip.from == from and trip.tick == old @ticks
    }
  }

  while @trips.get(@begun) is some(trip) and trip.tick == @ticks {
    if not @subway.enter(trip.rider, trip.from) { @fates[@begun] = Fate.no_route }
    @begun += 1
  }

  @ticks += 1
  for ended in @subway.step(tick_seconds) {
    if @fates[ended.rider_id] is not none { panic("nobody leaves twice") }
    @fates[ended.rider_id] = match ended.ending {
      :arrived => Fate.arrived(@ticks - @trips[ended.rider_id].tick)
      :gave_up => Fate.gave_up
      :cut_off => Fate.no_route
    }
  }
}

// A train that leaves a terminus for its loop is on no stretch.
fn traffic_so_far(subway: Subway) -> Map<Stretch, Traffic> {
  var found = Map<Stretch, Traffic>()
  for line in subway.lines {
    for index, platform in line.platforms {
      for (heading, next) in [(Heading.onward, index + 1), (Heading.back, index - 1)] {
        to = line.stops.get(next)?.place else continue
        stretch = Stretch { line: line.id, from: platform.place, to }
        found[stretch] = Traffic { heading, totals: platform.totals(heading) }
      }
    }
  }

  found
}

fn times_left_behind(line: Line) -> Int {
  line.platforms.sum(it => it.totals(:onward).left_behind + it.totals(:back).left_behind)
}
