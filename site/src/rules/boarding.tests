import ./city { Place }
import ./helpers { alder_hill, passenger, queue_up }
import ./sizes { car_of }

pub type Few = Int where 0 <= it <= 18

// How many are due off by a door, are staying on, and are waiting for it.
pub data Crowd { off: Few = 0, staying: Few = 0, waiting: Few = 0 }

// Each car is filled from its doors in turn, as far as it will go.
pub fn arrive(crowds: [Crowd; door_count]) -> (Cars, Platform) {
  var cars = [Car(); car_count], platform = alder_hill()
  for door in 0..door_count {
    queue_up(edit platform, door, crowds[door].waiting)
    put_aboard(edit cars[car_of(door)], door, :alder_hill, crowds[door].off)
    put_aboard(edit cars[car_of(door)], door, :stadium, crowds[door].staying)
  }

  (cars, platform)
}

fn put_aboard(edit car: Car, door: Door, to: Place, count: Int) {
  for _ in 0..count {
    newcomer = passenger(door, to)
    if car.admits(newcomer.choice.door, :beacon) { car.let_on(newcomer, :beacon) }
  }
}

fn stand(edit cars: Cars, edit platform: Platform) -> Dwell {
  var dwell = Dwell()
  while not dwell.is_over() { beat(edit cars, edit platform, :onward, edit dwell) }
  dwell
}

test "twelve people hold a train for twelve beats at one door, and for three at four doors" {
  var bunched = [Crowd {}; door_count], spread = [Crowd {}; door_count]
  bunched[9] = Crowd { off: 4, waiting: 8 }
  for door in [0, 3, 6, 9] { spread[door] = Crowd { off: 1, waiting: 2 } }
  for (crowds, beats) in [(bunched, 12), (spread, 3)] {
    var (cars, platform) = arrive(crowds)
    expect stand(edit cars, edit platform).beats == beats
    expect cars.sum(car => car.load()) == 8 and platform.leaving.size == 4
  }
}

test "a full car takes on one for each who gets off by its other door" {
  var crowds = [Crowd {}; door_count]
  (crowds[0], crowds[1]) = (Crowd { staying: 12, waiting: 10 }, Crowd { off: 6 })
  var (cars, platform) = arrive(crowds)
  expect stand(edit cars, edit platform).beats == 6
  expect cars[0].load() == 18 and platform.waiting.size == 4
}

test "a train with nothing to do stands for no beats" {
  var (cars, platform) = arrive([Crowd {}; door_count])
  expect stand(edit cars, edit platform).beats == 0
}

fn due_off(cars: Cars, door: Door) -> Int {
  cars[car_of(door)].passengers.count(
    p => p.choice.door == door and p.leg.gets_off_at == :alder_hill
  )
}

fn queued(platform: Platform, door: Door) -> Int {
  platform.waiting.count(waiter => waiter.is_at(:onward, door))
}

// This counts the people themselves, and doesn't trust the Dwell's own tally.
test "everyone due gets off first, only a full car leaves anyone, and the busiest door sets the time" (
  crowds: [Crowd; door_count],
) {
  (arriving, before) = arrive(crowds)
  var cars = copy arriving, platform = copy before, dwell = Dwell()
  while not dwell.is_over() {
    beat(edit cars, edit platform, :onward, edit dwell)
    for door in 0..door_count {
      expect due_off(cars, door) == 0 or queued(platform, door) == queued(before, door)
    }
  }

  var busiest = 0
  for door in 0..door_count {
    expect due_off(cars, door) == 0
    expect queued(platform, door) == 0 or cars[car_of(door)].load() == 18
    busiest = max(busiest, due_off(arriving, door) + queued(before, door) - queued(platform, door))
  }

  expect dwell.beats == busiest
}
