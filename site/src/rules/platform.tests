import shading { vec2 }
import ./boarding { Few }
import ./car { CarSize }
import ./choice { Weights }
import ./helpers { alder_hill, queue_up, wait }
import ./opening
import ./site { platform_edge }

const loner = Weights { walk_now: 1, walk_later: 1, crowd: 20 }
const onward = Leg { heading: :onward, gets_off_at: :stadium, leaves_by: :street }

fn newcomer(weights: Weights, x: F32) -> Rider {
  Rider { id: 99, weights, destination: :stadium, at: vec2(x, 0) }
}

fn train(
  loads: [Size; car_count],
  heading: Heading = :onward,
  car_size: CarSize = :usual,
) -> Departure {
  Departure { heading, loads, car_size, stood: 2 }
}

test "a queue fans out from its door, on its own side of the platform" {
  var platform = alder_hill()
  queue_up(edit platform, 7, 12)
  for waiter in platform.waiting {
    at = waiter.passenger.rider.at
    expect waiter.in_place and 0 < at.y < 12 and (at - vec2(60, 12)).length() < 9
  }
}

test "a rider sees the queues on their own side, and how full the cars usually are" {
  var platform = alder_hill()
  queue_up(edit platform, 0, 3)
  _ = platform.see_off(train([0, 0, 2, 0, 0]))
  _ = platform.see_off(train([0, 0, 9, 0, 0]))
  expect platform.crowding(:onward) == [6, 0, 0, 0, 5, 5, 0, 0, 0, 0]
  expect platform.crowding(:back) == [0; door_count]

  platform.join(newcomer(loner, 4), onward, [4])
  expect platform.waiting[3].passenger.choice.door == 1

  // The middle car's usual load falls to 2.83.
  _ = platform.see_off(train([0; car_count]))
  expect platform.crowding(:onward)[4] == 3
}

test "a rider keeps clear of a queue for their own train, and ignores one for the other" {
  (crowded, wanted) = (each(Heading.onward, Heading.back), each(Heading.onward, Heading.back))
  var platform = alder_hill()
  for _ in 0..3 {
    platform.join(newcomer(helpers.planner, 4), Leg { ..onward, heading: crowded }, [4])
  }

  platform.join(newcomer(loner, 4), Leg { ..onward, heading: wanted }, [4])
  expect platform.waiting[3].passenger.choice.door == if wanted == crowded { 1 } else { 0 }
}

test "someone who's left behind moves to a car that had room, if they mind a crowd" {
  heading = each(Heading.onward, Heading.back)
  var platform = alder_hill()
  platform.join(newcomer(loner, 4), Leg { ..onward, heading }, [4])
  for _ in 0..50 { _ = wait(edit platform) }
  expect platform.see_off(train([18, 18, 3, 18, 18], heading: heading)) == 1
  expect platform.waiting[0].passenger.choice.door == 4 and not platform.waiting[0].in_place
}

test "people board in the order they came, but not before they reach the door" {
  var platform = alder_hill()
  platform.join(newcomer(helpers.planner, 4), onward, [76])
  expect platform.next_aboard(:onward, 9) is none
  queue_up(edit platform, 9, 2)
  expect platform.next_aboard(:back, 9) is none
  expect platform.next_aboard(:onward, 9)?.rider.id == 99
  expect platform.next_aboard(:onward, 9)?.rider.id == 0
}

test "someone who's left behind stays ahead of whoever came after them" {
  var platform = alder_hill()
  queue_up(edit platform, 9, 1)
  platform.join(newcomer(helpers.planner, 4), onward, [76])
  expect platform.see_off(train([18; car_count])) == 1
  for _ in 0..100 { _ = wait(edit platform) }
  expect platform.next_aboard(:onward, 9)?.rider.id == 0
}

test "whatever the queues, each who's left behind sees everyone else" (queues: [Few; door_count]) {
  var platform = alder_hill()
  for door, count in queues { queue_up(edit platform, door, count) }
  expect platform.see_off(train([18; car_count])) == queues.sum()
  for waiter in platform.waiting {
    seen = waiter.passenger.choice.outlook.crowding.sum(crowd => Int(crowd) - 18)
    expect seen == 2 * (queues.sum() - 1)
  }
}

test "someone who's left behind by three full cars gives up" {
  var platform = alder_hill()
  queue_up(edit platform, 9, 1)
  expect platform.see_off(train([18, 18, 18, 18, 17])) == 0
  expect platform.see_off(train([18; car_count], heading: :back)) == 0
  for _ in 0..3 {
    for _ in 0..50 { expect wait(edit platform).is_empty() }
    expect platform.see_off(train([18; car_count])) == 1
  }

  expect platform.waiting.is_empty() and platform.leaving.size == 1
}

test "on a line of small cars, 14 or more aboard leave someone behind, and three of those are enough" {
  var platform = alder_hill()
  queue_up(edit platform, 9, 1)
  expect platform.see_off(train([13; car_count], car_size: :small)) == 0
  expect platform.see_off(train([14; car_count])) == 0
  for load in [16, 15, 14] {
    for _ in 0..50 { expect wait(edit platform).is_empty() }
    expect platform.see_off(train([load; car_count], car_size: :small)) == 1
  }

  expect platform.waiting.is_empty() and platform.leaving.size == 1
}

test "someone who gets off leaves by their own door, and then by the nearer staircase" {
  (door, stairs) = each((0, 12), (4, 12), (6, 76), (9, 76))
  var drawn = opening.layout(), platform = alder_hill(), gone = List<Leaver>()
  drawn.add_staircase(:red, :alder_hill)
  var passenger = helpers.passenger(door, :alder_hill)
  passenger.walk(sill(door, 1) + vec2(3, 5), 10)
  platform.send_out(Leaver.off_train(passenger, :alder_hill))
  while platform.leaving[0].rider.at.y > platform_edge { _ = platform.step(drawn.stops[0], 0.01) }
  expect (platform.leaving[0].rider.at.x - sill(door, 1).x).abs() < 1
  for _ in 0..100 { gone.append(platform.step(drawn.stops[0], 0.1)) }
  expect gone.map(leaver => leaver.rider.at) == [vec2(F32(stairs), 0)]
}

test "each rider wears the floor once, where they wait, and the mark fades away" {
  var platform = alder_hill()
  queue_up(edit platform, 7, 3)
  expect platform.wear.marks.size == 3
  for waiter in platform.waiting {
    expect platform.wear.marks.any(mark => mark.spot == waiter.passenger.rider.at)
  }

  expect platform.wear.strength(platform.wear.marks[0]) > 0.9
  for _ in 0..1300 { _ = wait(edit platform) }
  expect platform.wear.marks.is_empty()
}

test "a fan is worn on the side where people wait, from their way in to their door" {
  (heading, side) = each((Heading.onward, F32(1)), (Heading.back, F32(-1)))
  var platform = alder_hill()
  platform.join(newcomer(helpers.planner, 12), Leg { ..onward, heading }, [60])
  for _ in 0..100 { _ = wait(edit platform) }
  [mark] = platform.wear.marks else panic("there's one rider")
  expect mark.from == vec2(12, 0) and mark.sill == vec2(60, 12 * side)
  expect mark.spot == platform.waiting[0].passenger.rider.at
  expect (mark.spot - mark.sill).length() < 3 and 0 < mark.spot.y * side < 12
}

test "a rider measures the walk from where they're standing" {
  var platform = alder_hill()
  platform.join(newcomer(Weights { walk_now: 20, walk_later: 1, crowd: 1 }, 21), onward, [76])
  expect platform.waiting[0].passenger.choice.door == 2
}
