// One car of a train. Only this module can put a passenger in a car or take one out.
import shading { Vec2, abs, vec2 }
import ./city { Place }
import ./rider { Passenger, side_of, sill }
import ./routes { Rerouting }
import ./site { Site, platform_edge, track_offset }
import ./sizes { CarNumber, Door, car_length, car_of }

pub const most_aboard = 18
pub const seat_count = 8

// Cars of either size have the same seats, doors and length.
pub table CarSize | capacity: Size {
  usual           | most_aboard
  small           | 14
}

// Where each passenger goes, measured from the middle of the car. The seats come first.
pub const spots: [Vec2; most_aboard] = [
  vec2(-5.9, -2.4), vec2(5.9, 2.4), vec2(1.2, -2.4), vec2(-1.2, 2.4),
  vec2(5.9, -2.4), vec2(-5.9, 2.4), vec2(-1.2, -2.4), vec2(1.2, 2.4),
  vec2(-3.55, 0), vec2(3.55, 0), vec2(-1.2, 0), vec2(5.9, 0), vec2(-5.9, 0), vec2(1.2, 0),
  vec2(-3.55, -2.4), vec2(3.55, 2.4), vec2(3.55, -2.4), vec2(-3.55, 2.4),
]

// `wanted` is the size that its line runs. Nobody is put off to make a car small, so one with too
// many aboard keeps its `size` for now.
pub type Car {
  pub readonly passengers: List<Passenger> = [],
  pub readonly size: CarSize = :usual,
  pub readonly wanted: CarSize = :usual,
}
  claim @passengers.size <= if @size == :small { 14 } else { 18 }
  // It's the size that's wanted whenever its riders fit in that.
  claim @size == @wanted or @passengers.size > @wanted.capacity
  claim every method except [refit] { @wanted == old @wanted }
  // On a line of small cars, no load ever rises past 14.
  claim every method {
    @wanted == :usual or @passengers.size <= max(old @passengers.size, 14)
  }

pub fn Car.new() -> Car {
  claim result.load() == 0

  Car {}
}

pub fn Car.load(self) -> Size { @passengers.size }

// A car that's waiting to be small takes nobody on.
pub fn Car.is_full(self) -> Bool {
  claim result == (@load() >= if @wanted == :small { 14 } else { 18 })

  @load() >= @wanted.capacity
}

pub fn Car.refit(edit self, wanted: CarSize) {
  claim @wanted == wanted and identical(@passengers, old @passengers)

  @wanted = wanted
  if @passengers.size <= wanted.capacity { @size = wanted }
}

pub spec fn Car.has_only_its_own(self, number: Int) -> Bool {
  every passenger in @passengers { car_of(passenger.choice.door) == number }
}

// How many aboard chose this door.
pub spec fn Car.load_by(self, door: Int) -> Int {
  @passengers.count(passenger => passenger.choice.door == door)
}

// Everyone gets off by the door that they got on by.
fn is_due_off(passenger: Passenger, door: Door, place: Place) -> Bool {
  passenger.choice.door == door and passenger.leg.gets_off_at == place
}

pub fn Car.has_leaver(self, door: Door, place: Place) -> Bool {
  @passengers.any(passenger => is_due_off(passenger, door, place))
}

// The last to have boarded takes the spot that's freed, so nobody stands while a seat is empty.
pub fn Car.let_off(edit self, door: Door, place: Place) -> Passenger? {
  claim (result is not none) == (old self).has_leaver(door, place)
  claim @load() == old @load() - (if result is none { 0 } else { 1 })
  claim every other: Door {
    @load_by(other) + Int(other == door and result is not none) == (old self).load_by(other)
  }

  claim every other: Door {
    other == door or @has_leaver(other, place) == (old self).has_leaver(other, place)
  }

  claim if result is some(leaver) {
    leaver.choice.door == door and leaver.leg.gets_off_at == place
  }

  index = try @passengers.find_last_where(passenger => is_due_off(passenger, door, place))
  leaver = @passengers.swap_remove(index)
  if @passengers.size <= @wanted.capacity { @size = @wanted }
  leaver
}

pub fn Car.admits(self, door: Door, place: Place) -> Bool {
  not @is_full() and not @has_leaver(door, place)
}

// This is the only way aboard, so every caller has to prove that people get off first.
pub fn Car.let_on(edit self, take passenger: Passenger, place: Place) {
  proved require @passengers.size < @wanted.capacity
  proved require every other in @passengers {
    other.leg.gets_off_at != place or other.choice.door != passenger.choice.door
  }

  claim identical(@passengers, old @passengers + [passenger])

  @passengers.push(passenger)
}

pub fn Car.hear(edit self, change: Rerouting) {
  claim @load() == old @load()
  claim every index, passenger in @passengers {
    was = (old @passengers)[index]
    passenger.choice == was.choice and passenger.leg == was.leg
  }

  for edit passenger in @passengers { passenger.hear(change) }
}

// Where the middle of a car is, on the platform that it's standing at.
fn middle(number: CarNumber, side: F32) -> Vec2 {
  vec2((F32(number) + 0.5) * car_length, track_offset * side)
}

// Where a passenger is on the map, given where their car is.
pub fn position_aboard(car: Site, passenger: Passenger) -> Vec2 {
  offset =
    passenger.rider.at - middle(car_of(passenger.choice.door), side_of(passenger.leg.heading))
  car.center + offset.rotate(car.axis)
}

// Everyone makes for their spot, and those who are still outside go in by their door.
pub fn Car.settle(edit self, number: CarNumber, seconds: F32) {
  claim @load() == old @load()
  claim every index, passenger in @passengers {
    was = (old @passengers)[index]
    passenger.choice == was.choice and passenger.leg == was.leg
  }

  for index, edit passenger in @passengers {
    side = side_of(passenger.leg.heading)
    if abs(passenger.rider.at.y) < platform_edge {
      passenger.pass_door(sill(passenger.choice.door, side) + vec2(0, side), seconds)
    } else {
      passenger.walk(middle(number, side) + spots[index], seconds)
    }
  }
}
