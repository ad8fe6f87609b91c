import ./choice { Outlook, Weights }
import ./city { LineId, Place }
import ./demand { Demand }
import ./leaver { Leaver }
import ./opening
import ./plan { Plan, WayId }
import ./platform { Platform }
import ./rider { Passenger, Rider }
import ./routes { Leg }
import ./sizes { Along, Door, door_count, door_position }
import ./subway { Subway }

pub const planner = Weights { walk_now: 1, walk_later: 20, crowd: 1 }

// The slow models' own idea of how many fill a line's cars.
pub fn full_at(drawn: Plan, line: LineId) -> Int {
  if drawn.car_size(line) == :small { 14 } else { 18 }
}

// ## Layouts

pub const exchange_stairs = WayId { line: :red, place: :exchange, index: 0 }

// It runs beside Red as far as Exchange, and is Violet if it's added to the opening layout.
pub const relief_line: List<Place> = [:alder_hill, :millfield, :union_square, :exchange]

// These moves spread Red's busy exits along its trains.
pub const well_placed_exits: List<(WayId, Along)> = [
  (exchange_stairs, 64),
  (WayId { line: :red, place: :exchange, index: 1 }, 16),
  (WayId { line: :red, place: :old_market, index: 0 }, 40),
  (WayId { line: :red, place: :union_square, index: 0 }, 40),
  (WayId { line: :red, place: :union_square, index: 1 }, 32),
]

pub fn with_line(take drawn: Plan, places: [Place]) -> Plan {
  _ = drawn.open_line(places) catch _ { panic("it fits") }
  drawn
}

pub fn with_relief_line() -> Plan { with_line(opening.layout(), relief_line) }

pub fn with_exits_well_placed(take drawn: Plan) -> Plan {
  for (way, at) in well_placed_exits { drawn.move_way(way, at) }
  drawn
}

// ## The subway

// Riders come and trains run, in steps of a tenth of a second.
pub fn run_with_demand(edit subway: Subway, edit demand: Demand, time: Duration) {
  for _ in 0..time.ms() / 100 {
    demand.step(edit subway, 0.1)
    subway.step(0.1)
  }
}

// The subway as the page first shows it.
pub fn opening_subway() -> Subway {
  var subway = Subway(opening.layout()), demand = Demand(1)
  run_with_demand(edit subway, edit demand, 100s)
  subway
}

// ## Riders and platforms

pub fn bound_for(destination: Place, id: Int = 0) -> Rider {
  Rider { id, weights: planner, destination }
}

// Someone who's going onward, and whose exit is right by this door.
pub fn passenger(door: Door, to: Place, id: Int = 0) -> Passenger {
  at = door_position(door)
  Passenger(
    Rider { id, weights: planner, destination: to },
    Leg { heading: :onward, gets_off_at: to, leaves_by: :street },
    Outlook { standing_at: at, exits: [at], crowding: [0; door_count] },
  )
}

// An empty platform of the Red line, whose staircase is at 12.
pub fn alder_hill() -> Platform { Platform(:alder_hill) }

pub const alder_hill_stop = opening.layout().stops[0]

// Lets a tenth of a second pass there.
pub fn wait(edit platform: Platform) -> List<Leaver> { platform.step(alder_hill_stop, 0.1) }

// Adds people who make for this door, and gives them time to get there.
pub fn queue_up(edit platform: Platform, door: Door, count: Int, to: Place = :stadium) {
  for id in 0..count {
    newcomer = passenger(door, to, id: id)
    platform.join(newcomer.rider, newcomer.leg, [door_position(door)])
  }

  for _ in 0..100 { _ = wait(edit platform) }
}
