const eastward = Site { center: vec2(400, 300), axis: vec2(1, 0) }

test "a point on a platform has its place on the map" {
  southward = Site { center: vec2(100, 100), axis: vec2(0, 1) }
  expect southward.to_map(vec2(80, 10)) == vec2(90, 140)
  expect southward.from_map(vec2(90, 140)) == vec2(80, 10)
  expect southward.from_center(vec2(90, 140)) == vec2(40, 10)
}

test "crossing platforms overlap until one is clear of the other's tracks" {
  expect eastward.overlaps(Site { center: vec2(400, 370), axis: vec2(0, 1) })
  expect not eastward.overlaps(Site { center: vec2(400, 372), axis: vec2(0, 1) })
}
