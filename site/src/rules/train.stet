// A train, which runs to its next berth, stands there until its doors have shut, and goes on.
import shading { sqrt }
import ./boarding { Call, Cars, keeps_tally, shuts_when_done }
import ./car { Car, CarSize }
import ./city { Place }
import ./dwell { Dwell }
import ./platform { Platform }
import ./routes { Heading, Rerouting }
import ./sizes { Door, car_count, car_of }

const opening_seconds: F32 = 0.6
const beat_seconds: F32 = 0.3
const closing_seconds: F32 = 0.7

// This is in paces a second each second, and is the same for braking.
const acceleration: F32 = 38

// `berth` is the one that it's standing at or running to, and `to_go` is how far away that is. It
// has a `dwell` while it stands. Then it has `stood` for some time, and has a `pause` to its next
// move.
pub type Train {
  pub readonly cars: Cars = [Car(); car_count],
  pub readonly berth: Int,
  pub readonly to_go: F32,
  pub readonly speed: F32 = 0,
  pub readonly dwell: Dwell? = none,
  pub readonly stood: F32 = 0,
  pause: F32 = 0,
}
  claim boarding.is_in_order(@cars)
  // Whatever is asked of it, a train stays where it is for as long as any door is open.
  claim every method {
    if old @has_open_door() {
      @dwell is not none and @berth == old @berth and identical(@to_go, old @to_go)
    }
  }

pub spec fn Train.is_fitted_for(self, size: CarSize) -> Bool {
  every car in @cars { car.wanted == size }
}

pub spec fn Train.has_open_door(self) -> Bool {
  @dwell is some(dwell) and any door in dwell.doors { door.is_open }
}

pub spec fn Train.has_shut_its_doors(self) -> Bool { @dwell is not none and not @has_open_door() }

// Whoever is due off at this place still has an open door, if the train is standing.
pub spec fn Train.has_shut_nobody_in(self, place: Place) -> Bool {
  if @dwell is some(dwell) {
    every door: Door {
      dwell.doors[door].is_open or not @cars[car_of(door)].has_leaver(door, place)
    }
  } else {
    true
  }
}

pub fn Train.new(berth: Int, to_go: F32) -> Train {
  claim result.headcount() == 0 and result.dwell is none

  Train { berth, to_go }
}

pub spec fn Train.headcount(self) -> Int { boarding.headcount(@cars) }

pub fn Train.loads(self) -> [Size; car_count] {
  var loads: [Size; car_count] = [0; car_count]
  for number, car in @cars { loads[number] = car.load() }
  loads
}

// Runs on, always slowly enough to stop at its berth and within `clear_track`.
pub fn Train.run(edit self, seconds: F32, speed_limit: F32, clear_track: F32) {
  proved require @dwell is none
  claim identical(@cars, old @cars) and @berth == old @berth

  // It arrives with every door open, and nobody on its tally.
  claim if @dwell is some(dwell) {
    every door in dwell.doors { door.is_open and door.passed() == 0 }
  }

  room = max(min(@to_go, clear_track), 0)
  @speed = min(min(@speed + acceleration * seconds, speed_limit), sqrt(2 * acceleration * room))
  @to_go -= min(@speed * seconds, room)
  if @to_go <= 0 {
    (@speed, @dwell, @stood, @pause) = (0, Dwell(), 0, opening_seconds)
  }
}

// Works the doors, and returns whether it's time to go.
pub fn Train.stand(edit self, seconds: F32, edit platform: Platform, heading: Heading) -> Bool {
  proved require @dwell is not none
  claim @headcount() + platform.headcount() == old (@headcount() + platform.headcount())
  claim @dwell is not none and @berth == old @berth
  claim platform.place == old platform.place and platform.keeps_exits_of(old platform)
  claim if old @dwell is some(was) and @dwell is some(now) {
    before = Call { cars: old @cars, platform: old platform, dwell: was }
    after = Call { cars: @cars, platform, dwell: now }
    keeps_tally(before, after, heading) and shuts_when_done(before, after, heading)
  }

  // It goes as soon as its doors have shut and its last pause is up, and no sooner.
  claim result == (old @has_shut_its_doors() and not (old @pause - seconds > 0))
  claim if result { @has_shut_its_doors() }

  @stood += seconds
  @pause -= seconds
  if @pause > 0 { return false }
  if edit @dwell is some(dwell) and not dwell.is_over() {
    boarding.beat(edit @cars, edit platform, heading, edit dwell)
    @pause += if dwell.is_over() { closing_seconds } else { beat_seconds }
    return false
  }

  true
}

pub fn Train.leave_for(edit self, berth: Int, distance: F32) {
  proved require @has_shut_its_doors()
  claim identical(@cars, old @cars) and @dwell is none

  (@berth, @to_go, @dwell) = (berth, distance, none)
}

pub fn Train.settle(edit self, seconds: F32) {
  claim @headcount() == old @headcount() and @dwell == old @dwell and @berth == old @berth
  claim every place: Place {
    if (old self).has_shut_nobody_in(place) { @has_shut_nobody_in(place) }
  }

  for number, edit car in @cars { car.settle(number, seconds) }
}

pub fn Train.refit(edit self, size: CarSize) {
  claim @is_fitted_for(size)
  claim @headcount() == old @headcount() and @dwell == old @dwell and @berth == old @berth
  claim every number, car in @cars { identical(car.passengers, (old @cars)[number].passengers) }

  for edit car in @cars { car.refit(size) }
}

pub fn Train.hear(edit self, change: Rerouting) {
  claim @headcount() == old @headcount() and @dwell == old @dwell and @berth == old @berth
  claim every place: Place {
    if (old self).has_shut_nobody_in(place) { @has_shut_nobody_in(place) }
  }

  for edit car in @cars { car.hear(change) }
}
