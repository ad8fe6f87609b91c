import ./choice { Outlook, Weights }
import ./city { LineId, Place }
import ./leaver { Leaver }
import ./opening
import ./plan { Plan }
import ./platform { Platform }
import ./rider { Passenger, Rider }
import ./routes { Leg }
import ./sizes { Door, door_count, door_position }

pub const planner = Weights { walk_now: 1, walk_later: 20, crowd: 1 }

// The slow models' own idea of how many fill a line's cars.
pub fn full_at(drawn: Plan, line: LineId) -> Int {
  if drawn.car_size(line) == :small { 14 } else { 18 }
}

pub fn bound_for(destination: Place, id: Int = 0) -> Rider {
  Rider { id, weights: planner, destination }
}

// Someone who's going onward, and whose exit is right by this door.
pub fn passenger(door: Door, to: Place, id: Int = 0) -> Passenger {
  at = door_position(door)
  Passenger(
    Rider { id, weights: planner, destination: to },
    Leg { heading: :onward, gets_off_at: to, leaves_by: :street },
    Outlook { standing_at: at, exits: [at], crowding: [0; door_count] },
  )
}

// An empty platform of the Red line, whose staircase is at 12.
pub fn alder_hill() -> Platform { Platform(:alder_hill) }

pub const alder_hill_stop = opening.layout().stops[0]

// Lets a tenth of a second pass there.
pub fn wait(edit platform: Platform) -> List<Leaver> { platform.step(alder_hill_stop, 0.1) }

// Adds people who make for this door, and gives them time to get there.
pub fn queue_up(edit platform: Platform, door: Door, count: Int, to: Place = :stadium) {
  for id in 0..count {
    newcomer = passenger(door, to, id: id)
    platform.join(newcomer.rider, newcomer.leg, [door_position(door)])
  }

  for _ in 0..100 { _ = wait(edit platform) }
}
