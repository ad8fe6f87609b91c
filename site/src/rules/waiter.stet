// Someone in a door's queue. Only this module can count a missed train against their patience.
import shading { Vec2 }
import ./departure { Departure }
import ./rider { Passenger }
import ./routes { Heading, Rerouting }
import ./sizes { Door, car_of }

// Someone who has seen this many trains leave with their car full goes back up to the street.
pub const patience = 3

// Each queue numbers its `ticket`s in order. They can board once they're `in_place`.
pub type Waiter {
  pub readonly passenger: Passenger,
  pub readonly ticket: Size,
  pub readonly set_out_from: Vec2,
  pub readonly in_place: Bool = false,
  pub readonly missed_trains: Size = 0,
}
  claim every method except [watch_train_go] { @missed_trains == old @missed_trains }
  claim every method except [change_doors] { @ticket == old @ticket }

pub fn Waiter.new(take passenger: Passenger, ticket: Size) -> Waiter {
  claim result.missed_trains == 0

  Waiter { passenger, ticket, set_out_from: passenger.rider.at }
}

pub fn Waiter.is_at(self, heading: Heading, door: Door) -> Bool {
  @passenger.leg.heading == heading and @passenger.choice.door == door
}

// They've chosen again, and it's the same door, so they needn't walk to it again.
pub fn Waiter.stay(edit self, take passenger: Passenger) {
  proved require @is_at(passenger.leg.heading, passenger.choice.door)

  @passenger = passenger
}

pub fn Waiter.change_doors(edit self, take passenger: Passenger, ticket: Size) {
  proved require not @is_at(passenger.leg.heading, passenger.choice.door)

  self = Waiter { ..Waiter(passenger, ticket), missed_trains: @missed_trains }
}

pub fn Waiter.hear(edit self, change: Rerouting) { @passenger.hear(change) }

// Takes a step toward their spot in the queue, and returns whether they've only now got there.
pub fn Waiter.walk(edit self, spot: Vec2, seconds: F32) -> Bool {
  has_just_come = @passenger.walk(spot, seconds) and not @in_place
  if has_just_come { @in_place = true }
  has_just_come
}

pub fn Waiter.is_left_behind(self, departure: Departure) -> Bool {
  is_full = departure.loads[car_of(@passenger.choice.door)] >= departure.car_size.capacity
  is_full and @in_place and @passenger.leg.heading == departure.heading
}

pub fn Waiter.watch_train_go(edit self, departure: Departure) {
  // It counts once, and only if they were at their door for this train, and their car had no room.
  claim @missed_trains
    == old @missed_trains + Int(
      @in_place
        and @passenger.leg.heading == departure.heading
        and departure.loads[car_of(@passenger.choice.door)] >= departure.car_size.capacity
    )

  if @is_left_behind(departure) { @missed_trains += 1 }
}
