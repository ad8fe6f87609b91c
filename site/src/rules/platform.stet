// The people on one platform: those who wait for a train, and those on their way out.
import ./choice { Outlook }
import ./city { Place }
import ./departure { Departure, PastTrains, Totals, Usual }
import ./fan
import ./leaver { Cause, Leaver, may_go_out }
import ./rider { Passenger, Rider, side_of, sill }
import ./routes { Heading, Leg, Rerouting }
import ./sizes { Along, Door, car_count, car_of, door_count }
import ./stop { Outlet, Stop }
import ./waiter { Waiter, patience }
import ./wear { Wear }

// Each person at a door counts as this many in its car, since they're plain to see.
const queue_crowding = 2

// No queue comes near this, which only keeps a crowd within a u16.
const most_crowding = 9999

data Side { past: PastTrains = PastTrains {}, tickets: [Size; door_count] = [0; door_count] }

pub type Platform {
  pub readonly place: Place,
  pub readonly waiting: List<Waiter> = [],
  pub readonly leaving: List<Leaver> = [],
  pub readonly wear: Wear = Wear(),
  sides: [Side; 2] = [Side {}; 2],
}
  // Nobody goes on waiting after three full cars.
  claim every waiter in @waiting { waiter.missed_trains < patience }
  // Each queue stands in the order that people joined it, so nobody loses their place.
  claim every later, waiter in @waiting {
    every other in @waiting[..later] {
      not share_a_queue(other, waiter) or other.ticket < waiter.ticket
    }
  }
  claim every waiter in @waiting {
    passenger = waiter.passenger
    waiter.ticket <= @sides[Int(passenger.leg.heading)].tickets[passenger.choice.door]
  }
  claim every leaver in @leaving { leaver.place == @place }
  claim every method { @place == old @place }
  // People only leave by a train or a way out, so nobody is out of sight while others choose.
  claim every method except [next_aboard, step] { @headcount() >= old @headcount() }
  claim every method except [join, choose_again, turn_back] { @keeps_exits_of(old self) }

pub fn Platform.new(place: Place) -> Platform {
  claim result.headcount() == 0

  Platform { place }
}

pub spec fn Platform.headcount(self) -> Int { @waiting.size + @leaving.size }

pub fn Platform.usual(self, heading: Heading) -> Usual { @sides[Int(heading)].past.usual }

pub fn Platform.totals(self, heading: Heading) -> Totals { @sides[Int(heading)].past.totals }

pub spec fn Platform.queue_size(self, heading: Heading, door: Door) -> Int {
  @waiting.count(waiter => is_queueing_for(waiter.passenger, heading, door))
}

// The claims don't use `Waiter.is_at`, so that a slip there can't change them too.
spec fn is_queueing_for(passenger: Passenger, heading: Heading, door: Door) -> Bool {
  passenger.leg.heading == heading and passenger.choice.door == door
}

spec fn share_a_queue(waiter: Waiter, other: Waiter) -> Bool {
  is_queueing_for(waiter.passenger, other.passenger.leg.heading, other.passenger.choice.door)
}

// Whether anyone has got to a door, and is ready to step through it.
pub spec fn Platform.has_boarder(self, heading: Heading, door: Door) -> Bool {
  any waiter in @waiting {
    waiter.in_place and is_queueing_for(waiter.passenger, heading, door)
  }
}

pub spec fn Platform.knows_exits(self, stops: [Stop]) -> Bool {
  every waiter in @waiting { waiter.passenger.knows_exits(stops) }
}

// Nobody has lost sight of their exits, whichever line this platform is on.
pub spec fn Platform.keeps_exits_of(self, before: Platform) -> Bool {
  every stops: List<Stop> {
    if before.knows_exits(stops) { @knows_exits(stops) }
  }
}

// ## Choosing

// The crowd at a door is its queue, counted twice, plus how full its car has lately been. Both are
// for the trains that go one way.
spec fn Platform.crowd_at(self, heading: Heading, door: Door) -> Int {
  2 * @queue_size(heading, door) + @sides[Int(heading)].past.usual.load_of(car_of(door))
}

// They chose from where they stood, for these exits, and by the crowds on their own side. If they
// were in a queue already, they saw everyone there but themselves.
pub spec fn Platform.explains(
  self,
  chooser: Passenger,
  rider: Rider,
  leg: Leg,
  exits: [Along],
  before: Passenger?,
) -> Bool {
  outlook = chooser.choice.outlook
  identical(chooser.rider, rider)
    and chooser.leg == leg
    and outlook.exits == exits
    and outlook.standing_at == rider.along()
    and every door: Door {
      own = Int(before is some(it) and is_queueing_for(it, leg.heading, door))
      outlook.crowding[door] == min(@crowd_at(leg.heading, door) - 2 * own, most_crowding)
    }
}

// The rider looks along the platform, chooses a door, and joins the back of its queue.
pub fn Platform.join(edit self, take rider: Rider, leg: Leg, exits: List<Along>) {
  require exits.size > 0
  proved require leg.suits(rider.destination)
  claim @headcount() == old @headcount() + 1
  claim @waiting.last() is some(newcomer)
    and identical(@waiting, old @waiting + [newcomer])
    and (old self).explains(newcomer.passenger, rider, leg, exits, none)

  passenger = @decide(rider, leg, exits)
  ticket = @next_ticket(passenger)
  @waiting.push(Waiter(passenger, ticket))
}

// Someone who's waiting chooses again. They keep their place if it's the same door, and otherwise
// go to the back of the new one's queue. Either way, those before them in the list stay put.
pub fn Platform.choose_again(edit self, index: Int, leg: Leg, exits: List<Along>) {
  require exits.size > 0
  proved require 0 <= index < @waiting.size
  proved require leg.suits(@waiting[index].passenger.rider.destination)
  spec was = old @waiting[index]
  spec ahead = old @waiting[..index]
  spec behind = old @waiting[index + 1..]
  claim @headcount() == old @headcount()
  claim any waiter in @waiting {
    (old self).explains(waiter.passenger, was.passenger.rider, leg, exits, was.passenger)
      and waiter.missed_trains == was.missed_trains
      and if share_a_queue(waiter, was) {
        identical(@waiting, ahead + [waiter] + behind)
      } else {
        identical(@waiting, ahead + behind + [waiter])
      }
  }

  var waiter = @waiting.remove(index)
  passenger = @decide(waiter.passenger.rider, leg, exits)
  prove (old self).explains(passenger, was.passenger.rider, leg, exits, was.passenger)
  if waiter.is_at(leg.heading, passenger.choice.door) {
    waiter.stay(passenger)
    @waiting.insert(index, waiter)
  } else {
    waiter.change_doors(passenger, @next_ticket(passenger))
    @waiting.push(waiter)
  }
}

// Someone who's waiting makes for the street or a passage instead.
pub fn Platform.turn_away(edit self, index: Int, way: Outlet, cause: Cause) {
  proved require 0 <= index < @waiting.size
  proved require way != :street or may_go_out(@waiting[index].passenger.rider, @place, cause)
  claim @headcount() == old @headcount()
  claim identical(@waiting, old (@waiting[..index] + @waiting[index + 1..]))
  claim @leaving.last() is some(leaver)
    and identical(@leaving, old @leaving + [leaver])
    and identical(leaver.rider, old @waiting[index].passenger.rider)
    and leaver.leaves_by == way

  waiter = @waiting.remove(index)
  @leaving.push(Leaver.on_foot(waiter.passenger.rider, @place, way, cause))
}

// Someone who was making for a passage has planned afresh, and queues for a train from here.
pub fn Platform.turn_back(edit self, index: Int, leg: Leg, exits: List<Along>) {
  require exits.size > 0
  proved require 0 <= index < @leaving.size and @leaving[index].must_plan
  proved require leg.suits(@leaving[index].rider.destination)
  claim identical(@leaving, old (@leaving[..index] + @leaving[index + 1..]))
  claim @waiting.last() is some(newcomer)
    and identical(@waiting, old @waiting + [newcomer])
    and (old self).explains(newcomer.passenger, old @leaving[index].rider, leg, exits, none)

  leaver = @leaving.remove(index)
  @join(leaver.rider, leg, exits)
}

// Someone who was making for a passage has planned afresh, and makes for this way.
pub fn Platform.redirect(edit self, index: Int, way: Outlet, cause: Cause) {
  proved require 0 <= index < @leaving.size and @leaving[index].must_plan
  proved require way != :street or may_go_out(@leaving[index].rider, @place, cause)
  claim identical(@waiting, old @waiting) and @leaving.size == old @leaving.size
  claim identical(@leaving[index].rider, old @leaving[index].rider)
  claim @leaving[index].leaves_by == way

  @leaving[index] = Leaver.on_foot(@leaving[index].rider, @place, way, cause)
}

pub fn Platform.hear(edit self, change: Rerouting) {
  claim @headcount() == old @headcount()

  for edit waiter in @waiting { waiter.hear(change) }
  for edit leaver in @leaving { leaver.hear(change) }
}

fn Platform.decide(self, take rider: Rider, leg: Leg, exits: List<Along>) -> Passenger {
  require exits.size > 0
  proved require leg.suits(rider.destination)

  outlook = Outlook { standing_at: rider.along(), exits, crowding: @crowding(leg.heading) }
  Passenger(rider, leg, outlook)
}

fn Platform.next_ticket(edit self, passenger: Passenger) -> Size {
  edit ticket = @sides[Int(passenger.leg.heading)].tickets[passenger.choice.door]
  ticket += 1
  ticket
}

fn Platform.crowding(self, heading: Heading) -> [u16; door_count] {
  var crowding: [u16; door_count] = [0; door_count]
  for door in 0..door_count {
    queue = @waiting.count(waiter => waiter.is_at(heading, door))
    crowd = queue * queue_crowding + @usual(heading).load_of(car_of(door))
    crowding[door] = u16(min(crowd, most_crowding))
  }

  crowding
}

// ## Trains

// Takes the first in a door's queue who has got there.
pub fn Platform.next_aboard(edit self, heading: Heading, door: Door) -> Passenger? {
  claim @headcount() == old @headcount() - (if result is none { 0 } else { 1 })
  claim if result is some(next) { next.choice.door == door and next.leg.heading == heading }
  claim (result is not none) == (old self).has_boarder(heading, door)
  claim every other: Door {
    @queue_size(heading, other) + Int(other == door and result is not none)
      == (old self).queue_size(heading, other)
  }

  claim every other: Door {
    if @has_boarder(heading, other) { (old self).has_boarder(heading, other) }
  }

  // Of those who are ready, nobody joined the queue before the one who boards.
  claim if result is some(next) {
    any first in old @waiting {
      identical(first.passenger, next) and every other in old @waiting {
        if other.in_place and share_a_queue(other, first) { first.ticket <= other.ticket }
      }
    }
  }

  index = try @waiting.find_where(waiter => waiter.in_place and waiter.is_at(heading, door))
  @waiting.remove(index).passenger
}

pub fn Platform.send_out(edit self, take leaver: Leaver) {
  proved require leaver.place == @place
  claim @headcount() == old @headcount() + 1

  @leaving.push(leaver)
}

// A train has left. Those whose car was full choose again or give up, and this returns how many of
// them there were.
pub fn Platform.see_off(edit self, departure: Departure) -> Size {
  claim @headcount() == old @headcount()
  claim every other: Heading {
    other == departure.heading or identical(@usual(other), (old self).usual(other))
  }

  // The train is added once, to the totals for its own way.
  claim every way: Heading {
    (was, now, times) = ((old self).totals(way), @totals(way), Int(way == departure.heading))
    now.trains == was.trains + times
      and now.left_behind == was.left_behind + times * result
      and every car in 0..car_count {
        now.loads[car] == was.loads[car] + times * departure.loads[car]
      }
  }

  @sides[Int(departure.heading)].past.add(departure)
  var left_behind: Size = 0

  // Those at the back choose first, having the least to lose by moving.
  for index in reverse 0..@waiting.size {
    if @waiting[index].is_left_behind(departure) {
      left_behind += 1
      @miss_train(index, departure)
    }
  }

  @sides[Int(departure.heading)].past.totals.left_behind += left_behind
  left_behind
}

fn Platform.miss_train(edit self, index: Int, departure: Departure) {
  proved require 0 <= index < @waiting.size
  claim @headcount() == old @headcount() and @waiting.size >= index

  var waiter = copy @waiting[index]
  waiter.watch_train_go(departure)
  if waiter.missed_trains >= patience {
    @turn_away(index, :street, :gave_up(proof_only(waiter)))
  } else {
    @waiting[index] = waiter
    @choose_again(index, waiter.passenger.leg, waiter.passenger.choice.outlook.exits)
  }
}

// ## Walking

// Moves everyone on, and returns those who have reached their way out.
pub fn Platform.step(edit self, stop: Stop, seconds: F32) -> List<Leaver> {
  proved require stop.place == @place
  claim @headcount() + result.size == old @headcount()

  @wear.step(seconds)
  @shuffle_queues(seconds)
  var gone = List<Leaver>()
  for leaver in take replace(edit @leaving, []) {
    var moved = leaver
    if moved.walk_out(stop, seconds) { gone.push(moved) } else { @leaving.push(moved) }
  }

  gone
}

fn Platform.shuffle_queues(edit self, seconds: F32) {
  claim @headcount() == old @headcount()

  var queued = [[0; door_count]; 2]
  for edit waiter in @waiting {
    (heading, door) = (waiter.passenger.leg.heading, waiter.passenger.choice.door)
    spot = fan.spot(heading, door, queued[Int(heading)][door], waiter.ticket)
    queued[Int(heading)][door] += 1
    if waiter.walk(spot, seconds) {
      @wear.add(waiter.set_out_from, spot, sill(door, side_of(heading)))
    }
  }
}
