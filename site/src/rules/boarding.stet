// What happens at the doors while a train stands at a platform.
import ./car { Car }
import ./dwell { Dwell, Move }
import ./leaver { Leaver }
import ./platform { Platform }
import ./routes { Heading }
import ./sizes { CarNumber, Door, car_count, car_of, door_count }

pub type Cars = [Car; car_count]

pub spec fn headcount(cars: Cars) -> Int { cars.sum(car => car.passengers.size) }

// Nobody is due off by the door, and either nobody is ready to board by it or the car is full.
pub spec fn is_done(car: Car, platform: Platform, heading: Heading, door: Door) -> Bool {
  not car.has_leaver(door, platform.place)
    and (car.load() >= car.wanted.capacity or not platform.has_boarder(heading, door))
}

// Everyone is in the car that their door belongs to, so the door can let them off.
pub spec fn is_in_order(cars: Cars) -> Bool {
  every number, car in cars { car.has_only_its_own(number) }
}

// A train's stop, at one moment.
pub spec data Call { cars: Cars, platform: Platform, dwell: Dwell }

// Each door's tally has gained just the people who left its queue, and came into or out of its car.
pub spec fn keeps_tally(before: Call, after: Call, heading: Heading) -> Bool {
  every door: Door {
    on = after.dwell.doors[door].on - before.dwell.doors[door].on
    off = after.dwell.doors[door].off - before.dwell.doors[door].off
    after.platform.queue_size(heading, door) == before.platform.queue_size(heading, door) - on
      and after.cars[car_of(door)].load_by(door)
        == before.cars[car_of(door)].load_by(door) + on - off
  }
}

// A door has only shut if it was done, and one that was shut already has let nobody through.
pub spec fn shuts_when_done(before: Call, after: Call, heading: Heading) -> Bool {
  every door: Door {
    (was, now) = (before.cars[car_of(door)], after.cars[car_of(door)])
    if before.dwell.doors[door].is_open {
      after.dwell.doors[door].is_open or is_done(now, after.platform, heading, door)
    } else {
      after.dwell.doors[door] == before.dwell.doors[door]
        and now.has_leaver(door, after.platform.place) == was.has_leaver(door, after.platform.place)
    }
  }
}

// Passes one person through each open door that has anyone to pass.
pub fn beat(edit cars: Cars, edit platform: Platform, heading: Heading, edit dwell: Dwell) {
  spec before = Call { cars: old cars, platform: old platform, dwell: old dwell }
  claim headcount(cars) + platform.headcount() == old (headcount(cars) + platform.headcount())
  claim keeps_tally(before, Call { cars, platform, dwell }, heading)
  claim shuts_when_done(before, Call { cars, platform, dwell }, heading)

  // Each open door either passes one person or shuts.
  claim every door: Door {
    dwell.doors[door].passed() == (old dwell).doors[door].passed() + Int(dwell.doors[door].is_open)
  }

  claim if is_in_order(old cars) { is_in_order(cars) }
  claim platform.place == old platform.place and platform.keeps_exits_of(old platform)

  var moves = [Move.idle; door_count]
  for number in 0..car_count {
    invariant every door in 2 * number..door_count { moves[door] == :idle }

    invariant every door in 0..2 * number {
      cars[car_of(door)].load_by(door) == (old cars)[car_of(door)].load_by(door) + gain(moves[door])
    }

    invariant every door in 0..2 * number {
      if dwell.doors[door].is_open and moves[door] == :idle {
        is_done(cars[car_of(door)], platform, heading, door)
      }
    }

    (moves[2 * number], moves[2 * number + 1]) =
      work_doors(edit cars[number], number, edit platform, heading, dwell)
  }

  dwell.record(moves)
}

spec fn gain(move: Move) -> Int {
  match move {
    :on => 1
    :off => -1
    :idle => 0
  }
}

// One beat at a car's two doors. The getting off is done first, so a full car whose other door is
// still emptying has room for one more.
fn work_doors(
  edit car: Car,
  number: CarNumber,
  edit platform: Platform,
  heading: Heading,
  dwell: Dwell,
) -> (Move, Move) {
  spec place = old platform.place
  claim platform.place == place and platform.keeps_exits_of(old platform)
  claim if (old car).has_only_its_own(number) { car.has_only_its_own(number) }
  claim every door: Door {
    dwell.doors[door].is_open or car.has_leaver(door, place) == (old car).has_leaver(door, place)
  }

  // The moves that the train's time is counted in are those of real people.
  claim car.load() == old car.load() + gain(result.0) + gain(result.1)
  claim platform.headcount() == old platform.headcount() - gain(result.0) - gain(result.1)
  claim car.load_by(2 * number) == (old car).load_by(2 * number) + gain(result.0)
  claim car.load_by(2 * number + 1) == (old car).load_by(2 * number + 1) + gain(result.1)
  claim every door: Door {
    has_boarded =
      (door == 2 * number and result.0 == :on) or (door == 2 * number + 1 and result.1 == :on)
    platform.queue_size(heading, door) + Int(has_boarded)
      == (old platform).queue_size(heading, door)
  }

  // An open door lets someone off whenever anyone is due off by it, so it never shuts on them.
  claim (result.0 == :off)
    == (dwell.doors[2 * number].is_open and (old car).has_leaver(2 * number, place))
  claim (result.1 == :off)
    == (dwell.doors[2 * number + 1].is_open and (old car).has_leaver(2 * number + 1, place))

  // It's only idle when it's done, and a door that's done stays that way.
  claim if dwell.doors[2 * number].is_open and result.0 == :idle {
    is_done(car, platform, heading, 2 * number)
  }

  claim if dwell.doors[2 * number + 1].is_open and result.1 == :idle {
    is_done(car, platform, heading, 2 * number + 1)
  }

  claim every door: Door {
    if platform.has_boarder(heading, door) { (old platform).has_boarder(heading, door) }
  }

  (first, second) = (2 * number, 2 * number + 1)
  (first_is_open, second_is_open) = (dwell.doors[first].is_open, dwell.doors[second].is_open)
  var moves = (Move.idle, Move.idle)
  if first_is_open { moves.0 = alight(edit car, edit platform, first) }
  if second_is_open { moves.1 = alight(edit car, edit platform, second) }
  if first_is_open and moves.0 == :idle { moves.0 = board(edit car, edit platform, heading, first) }
  if second_is_open and moves.1 == :idle {
    moves.1 = board(edit car, edit platform, heading, second)
  }

  moves
}

fn alight(edit car: Car, edit platform: Platform, door: Door) -> Move {
  claim every other: Door {
    car.load_by(other) == (old car).load_by(other) + (if other == door { gain(result) } else { 0 })
  }

  passenger = car.let_off(door, platform.place) else return :idle
  platform.send_out(Leaver.off_train(passenger, platform.place))
  :off
}

fn board(edit car: Car, edit platform: Platform, heading: Heading, door: Door) -> Move {
  claim every other: Door {
    car.load_by(other) == (old car).load_by(other) + (if other == door { gain(result) } else { 0 })
  }

  if not car.admits(door, platform.place) { return :idle }
  next = platform.next_aboard(heading, door) else return :idle
  car.let_on(next, platform.place)
  :on
}
