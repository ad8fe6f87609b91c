import math { pi }
import shading { abs, direction }
import ./track { expect_well_laid }

const eastward = Site { center: vec2(400, 300), axis: vec2(1, 0) }
const to_the_west = Site { ..eastward, center: vec2(200, 300) }

test "the first platform at a place lies in its middle, along the line" {
  expect find_site(vec2(400, 300), to_the_west, vec2(600, 300), [], :near) == eastward
}

test "a second line that runs the same way gets a platform alongside" {
  second = find_site(vec2(400, 300), to_the_west, vec2(600, 300), [eastward], :near)
    else panic("there's room")
  expect second.center.x == 400 and abs(second.center.y - 300) == 60
}

test "a place that's built up has no site" {
  taken = List.filled_by(5, k => Site { ..eastward, center: vec2(400, 300 + F32(k - 2) * 55) })
  expect find_site(vec2(400, 300), to_the_west, none, taken, :near) is none
}

// Platforms in rows and columns all over the map, which leave no room between them.
pub fn all_the_ground() -> List<Site> {
  List.filled_by(9 * 7, k => {
    Site { ..eastward, center: vec2(F32(k % 9) * 100 + 40, F32(k / 9) * 90 + 45) }
  })
}

test "there's a site somewhere until the whole map is built up" {
  (wanted, to) = (vec2(40, 60), vec2(200, 60))
  expect find_site(wanted, none, to, all_the_ground(), :anywhere) is none
  far_corner_free = all_the_ground().filter(it => it.center.x < 700 or it.center.y < 450)
  expect find_site(wanted, none, to, far_corner_free, :anywhere) is some(it) and it.center.x > 700
}

test "a platform whose place is behind the one before is built where the track needn't double back" {
  previous = Site { center: map_center, axis: direction(F32(each(0..8)) * pi / 4) }
  wanted = previous.center - previous.axis * 200
  next = find_site(wanted, previous, none, [previous], :anywhere) else panic("there's room")
  expect_well_laid([previous, next])
}
