const eastward = Site { center: vec2(400, 300), axis: vec2(1, 0) }

test "a point on a platform has its place on the map" {
  southward = Site { center: vec2(100, 100), axis: vec2(0, 1) }
  expect southward.to_map(vec2(80, 10)) == vec2(90, 140)
  expect southward.from_map(vec2(90, 140)) == vec2(80, 10)
}

test "the first platform at a place lies in its middle, along the line" {
  expect find(vec2(400, 300), vec2(200, 300), vec2(600, 300), []) == eastward
}

test "a second line that runs the same way gets a platform alongside" {
  second =
    find(vec2(400, 300), vec2(200, 300), vec2(600, 300), [eastward]) else panic("there's room")
  expect second.center.x == 400 and abs(second.center.y - 300) == 60
}

test "crossing platforms overlap until one is clear of the other's tracks" {
  expect eastward.overlaps(Site { center: vec2(400, 370), axis: vec2(0, 1) })
  expect not eastward.overlaps(Site { center: vec2(400, 372), axis: vec2(0, 1) })
}

test "a place that's built up has no site" {
  taken = List.filled_by(5, k => Site { ..eastward, center: vec2(400, 300 + F32(k - 2) * 55) })
  expect find(vec2(400, 300), vec2(200, 300), none, taken) is none
}

// Platforms in rows and columns all over the map, which leave no room between them.
pub fn all_the_ground() -> List<Site> {
  List.filled_by(9 * 7, k => {
    Site { ..eastward, center: vec2(F32(k % 9) * 100 + 40, F32(k / 9) * 90 + 45) }
  })
}

test "there's a site somewhere until the whole map is built up" {
  (wanted, to) = (vec2(40, 60), vec2(200, 60))
  expect find_anywhere(wanted, none, to, all_the_ground()) is none
  far_corner_free = all_the_ground().filter(it => it.center.x < 700 or it.center.y < 450)
  expect find_anywhere(wanted, none, to, far_corner_free) is some(it) and it.center.x > 700
}
