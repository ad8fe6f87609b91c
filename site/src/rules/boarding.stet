// What happens at the doors while a train stands at a platform.
import ./car { Car, capacity }
import ./dwell { Dwell, Move }
import ./platform { Platform }
import ./routes { Heading }
import ./sizes { CarNumber, Door, car_count, car_of, door_count }

pub type Cars = [Car; car_count]

pub spec fn headcount(cars: Cars) -> Int { cars.sum(car => car.passengers.size) }

// Nobody is due off by the door, and either nobody is ready to board by it or the car is full.
pub spec fn is_done(car: Car, platform: Platform, heading: Heading, door: Door) -> Bool {
  not car.has_leaver(door, platform.place)
    and (car.load() == capacity or not platform.has_boarder(heading, door))
}

// Passes one person through each open door that has anyone to pass.
pub fn beat(edit cars: Cars, edit platform: Platform, heading: Heading, edit dwell: Dwell) {
  claim headcount(cars) + platform.headcount() == old (headcount(cars) + platform.headcount())

  // A door's tally is of the people who really left its queue, and came into or out of its car.
  claim every door: Door {
    (before, now) = ((old dwell).doors[door], dwell.doors[door])
    platform.queue_size(heading, door) + now.on
        == (old platform).queue_size(heading, door) + before.on
      and cars[car_of(door)].load_by(door) + now.off - now.on
        == (old cars)[car_of(door)].load_by(door) + before.off - before.on
  }

  // A door only shuts when there's nobody left for it to pass.
  claim every door: Door {
    if (old dwell).doors[door].is_open and not dwell.doors[door].is_open {
      is_done(cars[car_of(door)], platform, heading, door)
    }
  }

  var moves = [Move.idle; door_count]
  for number in 0..car_count {
    invariant platform.place == old platform.place
    invariant every later in number..car_count { identical(cars[later], (old cars)[later]) }
    invariant every door in 2 * number..door_count { moves[door] == :idle }
    invariant every door: Door {
      platform.queue_size(heading, door) + Int(moves[door] == :on)
        == (old platform).queue_size(heading, door)
    }

    invariant every door in 0..2 * number {
      cars[car_of(door)].load_by(door) == (old cars)[car_of(door)].load_by(door) + gain(moves[door])
    }

    invariant every door in 0..2 * number {
      if dwell.doors[door].is_open and moves[door] == :idle {
        is_done(cars[car_of(door)], platform, heading, door)
      }
    }

    (moves[2 * number], moves[2 * number + 1]) =
      work_doors(edit cars[number], number, edit platform, heading, dwell)
  }

  dwell.record(moves)
}

spec fn gain(move: Move) -> Int {
  match move {
    :on => 1
    :off => -1
    :idle => 0
  }
}

// One beat at a car's two doors. The getting off is done first, so a full car whose other door is
// still emptying has room for one more.
fn work_doors(
  edit car: Car,
  number: CarNumber,
  edit platform: Platform,
  heading: Heading,
  dwell: Dwell,
) -> (Move, Move) {
  spec place = old platform.place
  claim platform.place == place

  // The moves that the train's time is counted in are those of real people.
  claim car.load() == old car.load() + gain(result.0) + gain(result.1)
  claim platform.headcount() == old platform.headcount() - gain(result.0) - gain(result.1)
  claim car.load_by(2 * number) == (old car).load_by(2 * number) + gain(result.0)
  claim car.load_by(2 * number + 1) == (old car).load_by(2 * number + 1) + gain(result.1)
  claim every door: Door {
    has_boarded =
      (door == 2 * number and result.0 == :on) or (door == 2 * number + 1 and result.1 == :on)
    platform.queue_size(heading, door) + Int(has_boarded)
      == (old platform).queue_size(heading, door)
  }

  // An open door lets someone off whenever anyone is due off by it, so it never shuts on them.
  claim (result.0 == :off)
    == (dwell.doors[2 * number].is_open and (old car).has_leaver(2 * number, place))
  claim (result.1 == :off)
    == (dwell.doors[2 * number + 1].is_open and (old car).has_leaver(2 * number + 1, place))

  // It's only idle when it's done, and a door that's done stays that way.
  claim if dwell.doors[2 * number].is_open and result.0 == :idle {
    is_done(car, platform, heading, 2 * number)
  }

  claim if dwell.doors[2 * number + 1].is_open and result.1 == :idle {
    is_done(car, platform, heading, 2 * number + 1)
  }

  claim every door: Door {
    if platform.has_boarder(heading, door) { (old platform).has_boarder(heading, door) }
  }

  (first, second) = (2 * number, 2 * number + 1)
  (first_is_open, second_is_open) = (dwell.doors[first].is_open, dwell.doors[second].is_open)
  var moves = (Move.idle, Move.idle)
  if first_is_open { moves.0 = alight(edit car, edit platform, first) }
  if second_is_open { moves.1 = alight(edit car, edit platform, second) }
  if first_is_open and moves.0 == :idle { moves.0 = board(edit car, edit platform, heading, first) }
  if second_is_open and moves.1 == :idle {
    moves.1 = board(edit car, edit platform, heading, second)
  }

  moves
}

fn alight(edit car: Car, edit platform: Platform, door: Door) -> Move {
  leaver = car.let_off(door, platform.place) else return :idle
  platform.send_out(leaver.rider, leaver.leg.leaves_by, door: door)
  :off
}

fn board(edit car: Car, edit platform: Platform, heading: Heading, door: Door) -> Move {
  if not car.admits(door, platform.place) { return :idle }
  next = platform.next_aboard(heading, door) else return :idle
  car.let_on(next, platform.place)
  :on
}
