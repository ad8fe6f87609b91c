// What happens at the doors while a train stands at a platform.
import ./car { Car }
import ./dwell { Dwell, Move }
import ./platform { Platform }
import ./routes { Heading }
import ./sizes { Door, car_count, car_of, door_count }

pub type Cars = [Car; car_count]

pub fn headcount(cars: Cars) -> Int { cars.sum(car => car.load()) }

// Passes one person through each open door that has anyone to pass. All the getting off is done
// first, so a full car whose other door is still emptying has room for one more.
pub fn beat(edit cars: Cars, edit platform: Platform, heading: Heading, edit dwell: Dwell) {
  claim headcount(cars) + platform.headcount() == old (headcount(cars) + platform.headcount())

  var moves = [Move.idle; door_count]
  for door in 0..door_count {
    if dwell.doors[door].is_open and alight(edit cars[car_of(door)], edit platform, door) {
      moves[door] = :off
    }
  }

  for door in 0..door_count {
    if not dwell.doors[door].is_open or moves[door] == :off { continue }
    if board(edit cars[car_of(door)], edit platform, heading, door) { moves[door] = :on }
  }

  dwell.record(moves)
}

fn alight(edit car: Car, edit platform: Platform, door: Door) -> Bool {
  claim car.load() == old car.load() - (if result { 1 } else { 0 })
  claim platform.headcount() == old platform.headcount() + (if result { 1 } else { 0 })

  leaver = car.let_off(door, platform.place) else return false
  platform.send_out(leaver.rider, leaver.leg.leaves_by, door: door)
  true
}

fn board(edit car: Car, edit platform: Platform, heading: Heading, door: Door) -> Bool {
  claim car.load() == old car.load() + (if result { 1 } else { 0 })
  claim platform.headcount() == old platform.headcount() - (if result { 1 } else { 0 })

  place = platform.place
  if not car.admits(door, place) { return false }
  car.let_on(platform.next_aboard(heading, door) else return false, place)
  true
}
