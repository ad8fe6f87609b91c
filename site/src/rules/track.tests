import ./plan

test "each berth is beside the middle of its platform, on the right going out and coming back" {
  sites = plan.opening().stops_of(:green).map(stop => stop.site)
  track = Track.through(sites)
  expect track.berths.size == 10
  for index, site in sites {
    expect (track.point_at(track.berths[index]) - site.to_map(vec2(40, 17))).length() < 0.01
    expect (track.point_at(track.berths[9 - index]) - site.to_map(vec2(40, -17))).length() < 0.01
  }
}

test "the opening lines have no gaps or kinks, even where the circuit joins up" {
  opening = plan.opening()
  for line in opening.lines() {
    track = Track.through(opening.stops_of(line).map(stop => stop.site))
    for pace in -5..track.length().to_int_clamped() + 5 {
      behind = track.point_at(F32(pace)) - track.point_at(F32(pace - 1))
      ahead = track.point_at(F32(pace + 1)) - track.point_at(F32(pace))
      expect 0.9 < behind.dot(ahead) < 1.01
    }
  }
}
