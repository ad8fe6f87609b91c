import ./boarding { Crowd }
import ./sizes { door_count }

const tick: F32 = 0.01

// Pulls in to these crowds, and returns the train and the platform as they are when it's time to
// go.
fn call_at(crowds: [Crowd; door_count]) -> (Train, Platform) {
  var (cars, platform) = boarding.arrive(crowds)
  var train = Train { cars, berth: 0, to_go: 0 }
  train.run(tick, 10, 100)
  while not train.stand(tick, edit platform, :onward) {}
  (train, platform)
}

fn has_stood_for(train: Train, seconds: F32) -> Bool { (train.stood - seconds).abs() < 3 * tick }

test "a train stands for 1.3 seconds, and 0.3 more for each person at its busiest door" {
  (door, off, on) = (each(0, 9), each(0, 1, 18), each(0, 7, 18))
  var crowds = [Crowd {}; door_count]
  crowds[door] = Crowd { off, waiting: on }
  crowds[4] = Crowd { off: off / 2, waiting: on / 2 }
  (train, platform) = call_at(crowds)
  expect has_stood_for(train, 1.3 + 0.3 * F32(off + on))
  expect platform.waiting.is_empty() and platform.leaving.size == off + off / 2
}

test "whatever the crowds, a train's time is set by the people who pass its busiest door" (
  crowds: [Crowd; door_count],
) {
  (_, before) = boarding.arrive(crowds)
  (train, after) = call_at(crowds)
  passed = List.filled_by(door_count, door => {
    after.leaving.count(leaver => leaver.door == door)
      + before.waiting.count(waiter => waiter.is_at(:onward, door))
      - after.waiting.count(waiter => waiter.is_at(:onward, door))
  })

  expect has_stood_for(train, 1.3 + 0.3 * F32(passed.max() else 0))
  expect train.cars.all(car => car.passengers.all(it => it.leg.gets_off_at != :alder_hill))
}
