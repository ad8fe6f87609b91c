import ./helpers { passenger }

fn car_with(passengers: List<Passenger>) -> Car { Car { passengers } }

test "a door admits nobody until those who are due off by it have gone" {
  var car =
    car_with([passenger(0, :exchange, id: 1), passenger(0, :stadium), passenger(1, :stadium)])
  expect not car.admits(0, :exchange) and car.admits(1, :exchange)
  expect car.let_off(0, :exchange)?.rider.id == 1
  expect car.let_off(0, :exchange) is none
  expect car.admits(0, :exchange) and car.load() == 2
}

test "a car takes 18 and no more" {
  expect car_with(List.filled(17, passenger(0, :stadium))).admits(1, :exchange)
  expect not car_with(List.filled(18, passenger(0, :stadium))).admits(1, :exchange)
}

test "a small car takes 14 and no more" {
  var car = car_with(List.filled(13, passenger(0, :stadium)))
  car.refit(:small)
  expect car.size == :small and car.admits(1, :exchange)
  car.let_on(passenger(1, :stadium), :exchange)
  expect car.is_full() and not car.admits(1, :exchange)
  car.refit(:usual)
  expect car.size == :usual and car.admits(1, :exchange)
}

test "a car with too many aboard takes nobody on, and is small once it's down to 14" {
  aboard = each(15, 18)
  var car = car_with(List.filled(aboard, passenger(0, :exchange)))
  car.refit(:small)
  for load in reverse 15..=aboard {
    expect car.load() == load and car.size == :usual and not car.admits(1, :exchange)
    _ = car.let_off(0, :exchange)
  }

  expect car.size == :small and not car.admits(1, :exchange)
  _ = car.let_off(0, :exchange)
  expect car.admits(1, :exchange)
}

test "passengers find spots of their own inside the car" {
  var car = car_with(List.filled(18, passenger(2, :stadium)))
  for _ in 0..100 { car.settle(1, 0.1) }
  for index, aboard in car.passengers {
    expect 17 < aboard.rider.at.x < 31 and 14 < aboard.rider.at.y < 20
    expect car.passengers[..index].all(other => (other.rider.at - aboard.rider.at).length() > 2.2)
  }
}
