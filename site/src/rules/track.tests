import ./city { LineId, Place }
import ./plan { Plan }

test "each berth is beside the middle of its platform, on the right going out and coming back" {
  sites = plan.opening().stops_of(:green).map(stop => stop.site)
  track = Track.through(sites)
  expect track.berths.size == 10
  for index, site in sites {
    expect (track.point_at(track.berths[index]) - site.to_map(vec2(40, 17))).length() < 0.01
    expect (track.point_at(track.berths[9 - index]) - site.to_map(vec2(40, -17))).length() < 0.01
  }
}

test "the opening lines have no gaps or kinks, even where the circuit joins up" {
  opening = plan.opening()
  for line in opening.lines() {
    track = Track.through(opening.stops_of(line).map(stop => stop.site))
    for pace in -5..track.length().to_int_clamped() + 5 {
      behind = track.point_at(F32(pace)) - track.point_at(F32(pace - 1))
      ahead = track.point_at(F32(pace + 1)) - track.point_at(F32(pace))
      expect 0.9 < behind.dot(ahead) < 1.01
    }
  }
}

fn track_of(drawn: Plan, line: LineId) -> Track {
  Track.through(drawn.stops_of(line).map(stop => stop.site))
}

fn degrees_between(a: Vec2, b: Vec2) -> F32 { a.cross(b).atan2(a.dot(b)).abs() * 180 / pi }

// No point turns much more than those of a terminus do, and no run of them adds up to a corner.
fn expect_smooth(track: Track) {
  points = track.points + [track.points[1]]
  for k in 2..points.size {
    expect degrees_between(points[k - 1] - points[k - 2], points[k] - points[k - 1]) < 15
  }

  for pace in 0..track.length().to_int_clamped() {
    at = track.point_at(F32(pace))
    (behind, ahead) = (track.point_at(F32(pace - 3)), track.point_at(F32(pace + 3)))
    expect degrees_between(at - behind, ahead - at) < 30
  }
}

// Where each track leaves a platform and meets the next, if it heads back the way that it came.
fn doublings(track: Track) -> List<(Vec2, Vec2)> {
  var found = List<(Vec2, Vec2)>()
  for k in 1..track.berths.size {
    if k == track.berths.size / 2 { continue }
    (from, to) = (track.berths[k - 1] + 43, track.berths[k] - 43)
    (start, end) = (track.point_at(from), track.point_at(to))
    for pace in from.to_int_clamped()..to.to_int_clamped() {
      heading = track.point_at(F32(pace + 1)) - track.point_at(F32(pace))
      if degrees_between(heading, end - start) > 120 {
        found.push((start, end))
        break
      }
    }
  }

  found
}

test "a tight turn has no corner and doesn't double back, from whichever end it's drawn" {
  places = each([Place.millfield, :alder_hill, :weavers], [Place.old_market, :stadium, :docks])
  var drawn = plan.opening()
  line = drawn.open_line(if each(false, true) { places.reversed() } else { places })
  expect_smooth(track_of(drawn, line))
  expect doublings(track_of(drawn, line)).is_empty()
}
