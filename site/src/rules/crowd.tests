import ./demand { temper_of }

test "about 3,300 set out in a morning, all through its 150 seconds and from every place" {
  trips = draw(:morning, none)
  expect 3100 <= trips.size <= 3500
  expect trips.map(trip => trip.tick) == trips.map(trip => trip.tick).sorted()
  expect trips[0].tick < 5 and trips[trips.size - 1].tick >= 1495
  expect Set.of(trips.map(trip => trip.from)).size == 15
}

test "the time of day doesn't move on, and sets where people are going" {
  trips = draw(:night, none)
  for part in [trips[..300], trips[trips.size - 300..]] {
    expect part.count(trip => trip.rider.destination == :stadium) > 100
  }
}

test "a crowd can be all of one temper" {
  temper = each(Temper.all)
  expect draw(:midday, temper).all(trip => temper_of(trip.rider.weights) == temper)
}
