import ./boarding { Crowd }
import ./helpers { alder_hill_stop }
import ./site { platform_edge }
import ./sizes { door_count }

const tick: F32 = 0.01

// Pulls in to these crowds, and returns the train and the platform as they are when it's time to
// go.
fn call_at(crowds: [Crowd; door_count]) -> (Train, Platform) {
  var (cars, platform) = boarding.arrive(crowds)
  var train = Train { cars, berth: 0, to_go: 0 }
  train.run(tick, 10, 100)
  while not train.stand(tick, edit platform, :onward) {}
  (train, platform)
}

fn has_stood_for(train: Train, seconds: F32) -> Bool { (train.stood - seconds).abs() < 3 * tick }

test "a train stands for 1.3 seconds, and 0.3 more for each person at its busiest door" {
  (door, off, on) = (each(0, 9), each(0, 1, 18), each(0, 7, 18))
  var crowds = [Crowd {}; door_count]
  crowds[door] = Crowd { off, waiting: on }
  crowds[4] = Crowd { off: off / 2, waiting: on / 2 }
  (train, platform) = call_at(crowds)
  expect has_stood_for(train, 1.3 + 0.3 * F32(off + on))
  expect platform.waiting.is_empty() and platform.leaving.size == off + off / 2
}

test "whatever the crowds, a train's time is set by the people who pass its busiest door" (
  crowds: [Crowd; door_count],
) {
  (_, before) = boarding.arrive(crowds)
  (train, after) = call_at(crowds)
  passed = List.filled_by(door_count, door => {
    after.leaving.count(leaver => leaver.door == door)
      + before.waiting.count(waiter => waiter.is_at(:onward, door))
      - after.waiting.count(waiter => waiter.is_at(:onward, door))
  })

  expect has_stood_for(train, 1.3 + 0.3 * F32(passed.max() else 0))
  expect train.cars.all(car => car.passengers.all(it => it.leg.gets_off_at != :alder_hill))
}

// Goes through a stop a frame at a time, looking at where people are, and not at the tally.
fn watch_stop(crowds: [Crowd; door_count], frame: F32) {
  var (cars, platform) = boarding.arrive(crowds)
  var train = Train { cars, berth: 0, to_go: 0 }
  for _ in 0..200 { train.settle(0.1) }
  train.run(frame, 10, 100)
  while not train.stand(frame, edit platform, :onward) {
    train.settle(frame)
    _ = platform.step(alder_hill_stop, frame)
    expect_clear_doorways(train, platform, :onward)
  }
}

// Nobody is still coming out by a door once it's boarding, or is on the wrong side of a shut one.
pub fn expect_clear_doorways(train: Train, platform: Platform, heading: Heading) {
  dwell = train.dwell else return
  side = if heading == :onward { F32(1) } else { -1 }
  for leaver in platform.leaving.filter(it => it.rider.at.y * side > platform_edge) {
    expect dwell.doors[leaver.door].is_open and dwell.doors[leaver.door].on == 0
  }

  for car in train.cars {
    for boarder in car.passengers.filter(it => it.rider.at.y * side < platform_edge) {
      expect dwell.doors[boarder.choice.door].is_open
    }
  }
}

test "someone from the far end of a car is out of it before their door boards or shuts" {
  var crowds = [Crowd {}; door_count]
  crowds[0] = Crowd { off: 2, waiting: each(0, 1) }
  watch_stop(crowds, 1.0 / 60.0)
}

// The page takes no step longer than a tenth of a second.
type FrameRate = Int where 10 <= it <= 144

test "whatever the crowds and the frame rate, people are seen to get off first, by open doors" (
  crowds: [Crowd; door_count],
  rate: FrameRate,
) {
  watch_stop(crowds, 1 / F32(rate))
}
