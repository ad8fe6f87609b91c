import ./city { LineId, Place }
import ./opening
import ./plan { Plan }

test "each berth is beside the middle of its platform, on the right going out and coming back" {
  sites = opening.layout().stops_of(:green).map(stop => stop.site)
  track = Track.through(sites)
  expect track.berths.size == 10
  for index, site in sites {
    expect (track.point_at(track.berths[index]) - site.to_map(vec2(40, 17))).length() < 0.01
    expect (track.point_at(track.berths[9 - index]) - site.to_map(vec2(40, -17))).length() < 0.01
  }
}

test "the opening lines have no gaps or kinks, even where the circuit joins up" {
  drawn = opening.layout()
  for line in drawn.lines() {
    track = Track.through(drawn.stops_of(line).map(stop => stop.site))
    for pace in -5..track.length().to_int_clamped() + 5 {
      behind = track.point_at(F32(pace)) - track.point_at(F32(pace - 1))
      ahead = track.point_at(F32(pace + 1)) - track.point_at(F32(pace))
      expect 0.9 < behind.dot(ahead) < 1.01
    }
  }
}

fn track_of(drawn: Plan, line: LineId) -> Track {
  Track.through(drawn.stops_of(line).map(stop => stop.site))
}

fn degrees_between(a: Vec2, b: Vec2) -> F32 { a.cross(b).atan2(a.dot(b)).abs() * 180 / pi }

// No point turns much more than those of a terminus do, and no run of them adds up to a corner.
fn expect_smooth(track: Track) {
  points = track.points + [track.points[1]]
  for k in 2..points.size {
    expect degrees_between(points[k - 1] - points[k - 2], points[k] - points[k - 1]) < 15
  }

  for pace in 0..track.length().to_int_clamped() {
    at = track.point_at(F32(pace))
    (behind, ahead) = (track.point_at(F32(pace - 3)), track.point_at(F32(pace + 3)))
    expect degrees_between(at - behind, ahead - at) < 30
  }
}

// Whether either track heads back the way that it came, between this platform and the next.
fn doubles_back(track: Track, index: Int) -> Bool {
  [index, track.berths.size - 2 - index].any(berth => {
    (from, to) = (track.berths[berth] + 43, track.berths[berth + 1] - 43)
    straight_on = track.point_at(to) - track.point_at(from)
    for pace in from.to_int_clamped()..to.to_int_clamped() {
      heading = track.point_at(F32(pace + 1)) - track.point_at(F32(pace))
      if degrees_between(heading, straight_on) > 135 { return true }
    }

    false
  })
}

test "a tight turn has no corner and doesn't double back, from whichever end it's drawn" {
  places = each([Place.millfield, :alder_hill, :weavers], [Place.old_market, :stadium, :docks])
  var drawn = opening.layout()
  line = drawn.open_line(if each(false, true) { places.reversed() } else { places })
  expect_smooth(track_of(drawn, line))
  for index in 0..2 { expect not doubles_back(track_of(drawn, line), index) }
}

// Only platforms whose ends are under 100 paces apart may be too cramped to join without a loop.
pub fn expect_well_laid(sites: [Site]) {
  track = Track.through(sites)
  expect_smooth(track)
  for index in 0..sites.size - 1 {
    gap = sites[index + 1].to_map(vec2(0, 0)) - sites[index].to_map(vec2(80, 0))
    expect gap.length() < 100 or not doubles_back(track, index)
  }
}

test "whatever lines are drawn, both tracks bend smoothly" (strokes: [[Place; 10]; 2]) {
  set_time_limit(120s)
  var drawn = opening.layout()
  for places in strokes { plan.apply(edit drawn, :draw(places)) }
  for line in drawn.lines() {
    expect_well_laid(drawn.stops_of(line).map(stop => stop.site))
  }
}

type Gap = Int where 20 <= it <= 900
type Degrees = Int where -110 <= it <= 110

test "however two platforms lie, both tracks between them bend smoothly" (
  gap: Gap,
  leaving: Degrees,
  arriving: Degrees,
) {
  expect_well_laid(two_platforms(gap, leaving, arriving))
}

test "platforms that lie side by side, 100 paces apart, are joined by two hairpins" {
  expect_well_laid(two_platforms(100, -88, -107))
}

// The gap is between their ends, and each is turned this far from the line across it.
fn two_platforms(gap: Gap, leaving: Degrees, arriving: Degrees) -> List<Site> {
  (first, second) = (direction(F32(leaving) * pi / 180), direction(F32(arriving) * pi / 180))
  [
    Site { center: first * -40, axis: first },
    Site { center: vec2(F32(gap), 0) + second * 40, axis: second },
  ]
}

test "the opening lines keep their sweeping curves" {
  (line, length) =
    each((LineId.red, F32(2206.52)), (LineId.blue, F32(1843.5)), (LineId.green, F32(2303.2)))
  expect (track_of(opening.layout(), line).length() - length).abs() < 0.01
}

test "platforms that are too cramped for a bend are joined by a loop" {
  var drawn = opening.layout()
  line = drawn.open_line([:old_market, :cathedral, :foundry, :millfield, :alder_hill, :weavers])
  expect_smooth(track_of(drawn, line))
  expect doubles_back(track_of(drawn, line), 4)
}
