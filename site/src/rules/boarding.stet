// What happens at the doors while a train stands at a platform.
import ./car { Car }
import ./dwell { Dwell, Move }
import ./platform { Platform }
import ./routes { Heading }
import ./sizes { CarNumber, Door, car_count, door_count }

pub type Cars = [Car; car_count]

pub spec fn headcount(cars: Cars) -> Int { cars.sum(car => car.passengers.size) }

// Passes one person through each open door that has anyone to pass.
pub fn beat(edit cars: Cars, edit platform: Platform, heading: Heading, edit dwell: Dwell) {
  claim headcount(cars) + platform.headcount() == old (headcount(cars) + platform.headcount())

  var moves = [Move.idle; door_count]
  for number in 0..car_count {
    (moves[2 * number], moves[2 * number + 1]) =
      work_doors(edit cars[number], number, edit platform, heading, dwell)
  }

  dwell.record(moves)
}

spec fn gain(move: Move) -> Int {
  match move {
    :on => 1
    :off => -1
    :idle => 0
  }
}

// One beat at a car's two doors. The getting off is done first, so a full car whose other door is
// still emptying has room for one more.
fn work_doors(
  edit car: Car,
  number: CarNumber,
  edit platform: Platform,
  heading: Heading,
  dwell: Dwell,
) -> (Move, Move) {
  spec place = old platform.place

  // The moves that the train's time is counted in are those of real people.
  claim car.load() == old car.load() + gain(result.0) + gain(result.1)
  claim platform.headcount() == old platform.headcount() - gain(result.0) - gain(result.1)

  // An open door lets someone off whenever anyone is due off by it, so it never shuts on them.
  claim (result.0 == :off)
    == (dwell.doors[2 * number].is_open and (old car).has_leaver(2 * number, place))
  claim (result.1 == :off)
    == (dwell.doors[2 * number + 1].is_open and (old car).has_leaver(2 * number + 1, place))

  (first, second) = (2 * number, 2 * number + 1)
  (first_is_open, second_is_open) = (dwell.doors[first].is_open, dwell.doors[second].is_open)
  var moves = (Move.idle, Move.idle)
  if first_is_open { moves.0 = alight(edit car, edit platform, first) }
  if second_is_open { moves.1 = alight(edit car, edit platform, second) }
  if first_is_open and moves.0 == :idle { moves.0 = board(edit car, edit platform, heading, first) }
  if second_is_open and moves.1 == :idle {
    moves.1 = board(edit car, edit platform, heading, second)
  }

  moves
}

fn alight(edit car: Car, edit platform: Platform, door: Door) -> Move {
  leaver = car.let_off(door, platform.place) else return :idle
  platform.send_out(leaver.rider, leaver.leg.leaves_by, door: door)
  :off
}

fn board(edit car: Car, edit platform: Platform, heading: Heading, door: Door) -> Move {
  if not car.admits(door, platform.place) { return :idle }
  next = platform.next_aboard(heading, door) else return :idle
  car.let_on(next, platform.place)
  :on
}
